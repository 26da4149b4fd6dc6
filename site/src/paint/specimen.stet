// A close view of one kind of meeting. It's grown from spores of its own, and not the player's.
import browser
import ../rules/album { Album }
import ../rules/dish { Dish, damp_ticks }
import ../rules/genes { Deal, Reaction }
import ../rules/geometry { Point }
import ./brush
import ./color { Color }
import ./threads

pub fn paint(canvas: HTMLCanvasElement, reaction: Reaction) {
  pen = brush.start(canvas, 110.0) else return
  var mat = threads.bare_straw(Int(reaction)) else return
  mat.catch_up(grow(reaction), [Color(0xcfe0ff), Color(0xffdcdc)])
  pen.draw_image(mat.canvas, -45, -72.5, 200, 200)
}

fn grow(reaction: Reaction) -> Dish {
  // With this deal, a set has each of the four mating types.
  var album = Album()
  for _ in 0..2 {
    album.take_spores(0, Deal { mating_a: :front, mating_b: :even, pigment: :front, drip: :front })
  }

  partner = [4, 5, 6, 7].first_where(
    spore => genes.reaction_between(album.genome(0), album.genome(spore)) == reaction
  ) else panic("one of them has to react that way")

  var dish = Dish()
  for (spore, x) in [(0, -26.0), (partner, 26.0)] {
    dish.sow(spore, Point(x, 0.0)) catch _ { panic("there's room for both") }
  }

  dish.mist()
  for time in 0..damp_ticks { dish.tick(album, time) }
  dish
}

expect Reaction.all.all(reaction => grow(reaction).meetings.map(it => it.reaction) == [reaction])
