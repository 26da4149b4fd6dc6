// Plans toward a goal. It's given looks, inks and the notebook, and never a genome or a dish, so it
// has nothing to give away.
import ./album { Album }
import ./genes { Looks }
import ./goals { Halves }
import ./inks { Ink }
import ./notebook { Notebook }

pub const most_shown = 5

// Each spore's looks and each strain's ink, oldest first.
pub data Stock { spores: List<Looks>, inks: List<Ink> }

pub fn Stock.new(album: Album) -> Stock {
  Stock {
    spores: List.filled_by(album.spore_count(), spore => album.looks_of(spore)),
    inks: album.inks(),
  }
}

// Two spores, the older first. Their ink is new if the album lacks it.
pub data Pair { one: Size, other: Size, ink: Ink, is_new: Bool, is_sure: Bool }

pub data Listing { shown: List<Pair>, total: Size }

// The pairs that fit one of the splits and aren't ruled out, or none if there are none.
fn Stock.listing(self, book: Notebook, splits: [Halves]) -> Listing? {
  var sure = List<(Size, Size)>(), open = List<(Size, Size)>()
  for one, looks in @spores {
    for other in one + 1..@spores.size {
      if not splits.any(halves => halves.fit(looks, @spores[other])) { continue }
      match book.verdict(one, other) {
        :sure => sure.push((one, other))
        :open => open.push((one, other))
        :same_a | :same_b | :same_both => {}
      }
    }
  }

  ranked = sure + open
  if ranked.is_empty() { return none }
  Listing {
    shown: ranked[..min(ranked.size, most_shown)].map(((one, other)) => @pair(book, one, other)),
    total: ranked.size,
  }
}

fn Stock.pair(self, book: Notebook, one: Size, other: Size) -> Pair {
  ink = inks.ink_of(@spores[one], @spores[other])
  Pair { one, other, ink, is_new: not @inks.has(ink), is_sure: book.verdict(one, other) == :sure }
}
