import browser
import icons { Icon }
import ../game
import ../paint/glass
import ../paint/threads { Mat }
import ../rules/dish { damp_ticks }
import ../rules/garden { dish_count }

pub view Bench() {
  <div class="bench">
    <div class="dishes">
      for place in 0..dish_count { <Place place={place}/> }
    </div>
  </div>
}

view Place(place: Size) {
  live dish = game.garden.dishes[place]
  live name = "dish {place + 1}"

  <section class="place" aria-label="Dish {place + 1}">
    <DishPicture place={place}/>
    <div class="tools">
      <button aria-label="Sow in {@name}" disabled={game.picked is none} on.click={game.sow(place)}>
        <Icon name={icons.sprout}/>"Sow"
      </button>
      <button
        class="mist"
        aria-label="Mist {@name}"
        disabled={@dish.colonies.is_empty()}
        on.click={game.mist(place)}
      >
        <span class="water" style.width="{100 * @dish.moisture / damp_ticks}%"></span>
        <Icon name={icons.droplets}/>"Mist"
      </button>
      <button
        aria-label="Clear {@name}"
        disabled={@dish.colonies.is_empty()}
        on.click={game.clear(place)}
      >
        <Icon name={icons.rotate_ccw}/>"Clear"
      </button>
    </div>
  </section>
}

view DishPicture(place: Size) {
  var canvas: HTMLCanvasElement? = none
  var mat: Mat? = none
  live dish = game.garden.dishes[place]
  live contents = @dish.colonies.map(colony => game.album.spore_name(colony.spore)).join(", ")

  task paint {
    restart on @canvas is none, @dish

    surface = @canvas else return
    if not (@mat?.can_grow_into(@dish) else false) { @mat = threads.bare_straw(place) }
    if edit @mat is some(mat) { glass.paint(surface, edit mat, @dish, game.album) }
  }

  <canvas
    id="dish-{place + 1}"
    class.sowing={game.picked is not none}
    width="784"
    height="700"
    role="img"
    aria-label={if @contents.is_empty() { "Bare straw" } else { "Straw sown with {@contents}" }}
    on.mount={@canvas = element}
    on.click={game.sow(place, glass.to_dish(event.x / event.width, event.y / event.height))}
  ></canvas>
}
