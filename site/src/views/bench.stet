import browser
import icons { Icon }
import ../element_ids
import ../game/game { Pace }
import ../paint/glass
import ../paint/sky
import ../paint/threads { Mat }
import ../rules/clock
import ../rules/dish { damp_ticks }
import ../rules/garden { dish_count }
import ../rules/guide
import ../rules/wording
import ./picture { Picture }

pub view Bench() {
  live hour = clock.hour(game.garden.time)

  <div class="bench">
    <div class="nightfall" style.opacity={sky.darkness(@hour)}></div>
    <Picture
      class="window"
      width="1800"
      height="165"
      aria-label="The sky"
      subject={@hour}
      on.paint={sky.paint(value, @hour)}
    />
    <div class="prompts">
      <p class="guide" role="status">
        if game.pace == :paused {
          "The clock is paused."
        } else {
          {guide.advice(game.garden, game.picked)}
        }
      </p>
      for place in 0..dish_count {
        if game.garden.dishes[place].unseen_count() > 0 {
          <button class="small" on.click={turn_to_dish(place)}>"Look in dish {place + 1}"</button>
        }
      }
    </div>
    <div class="dishes">
      for place in 0..dish_count { <Place place={place}/> }
    </div>
  </div>
}

// The focus moves to the dish too, since the button that calls this may go, or be scrolled away.
pub fn turn_to_dish(place: Size) {
  Window.focus("place-{place + 1}")
  Window.scroll_into_view(element_ids.dish_picture(place))
}

pub view Timekeeper() {
  <div class="timekeeper">
    <time>{clock.describe(game.garden.time)}</time>
    <div class="segmented" role="group" aria-label="Pace">
      for pace in Pace.all {
        <button class="small" aria-pressed={game.pace == pace} on.click={game.set_pace(pace)}>
          {pace.label}
        </button>
      }
    </div>
  </div>
}

view Place(place: Size) {
  live dish = game.garden.dishes[place]
  live condition = wording.condition(@dish)
  live name = "dish {place + 1}"

  <section
    id="place-{place + 1}"
    tabindex="-1"
    class="place"
    class.thirsty={@condition == :thirsty}
    aria-label="Dish {place + 1}"
  >
    // The Sow button does this for someone who has no pointer.
    <div
      role="presentation"
      on.click={game.sow(place, glass.to_dish(event.x / event.width, event.y / event.height))}
    >
      <DishPicture place={place}/>
    </div>
    <p class="condition">{@condition.caption}</p>
    <div class="tools">
      <button aria-label="Sow in {@name}" on.click={game.sow(place)}>
        <Icon name={icons.sprout}/>"Sow"
      </button>
      <button
        class="mist"
        aria-label="Mist {@name}"
        disabled={@condition == :bare}
        on.click={game.mist(place)}
      >
        <span class="water" style.width="{100 * @dish.moisture / damp_ticks}%"></span>
        <Icon name={icons.droplets}/>"Mist"
      </button>
      <button
        aria-label="Clear {@name}"
        disabled={@condition == :bare}
        on.click={game.clear(place)}
      >
        <Icon name={icons.rotate_ccw}/>"Clear"
      </button>
    </div>
  </section>
}

view DishPicture(place: Size) {
  var mat: Mat? = none
  var wipes = 0
  live dish = game.garden.dishes[place]
  live darkness = sky.darkness(clock.hour(game.garden.time))

  // The browser can wipe the mat's canvas with or without the picture's. It's then grown afresh.
  task replace_wiped_mat {
    restart on @mat?.canvas

    canvas = @mat?.canvas else return
    _ = await canvas.next_contextrestored()
    @mat = none
    @wipes += 1
  }

  <Picture
    id={element_ids.dish_picture(place)}
    class="dish"
    width="784"
    height="700"
    aria-label={wording.describe(@dish, game.album)}
    subject={(@dish, game.album, @darkness, @wipes)}
    on.paint={
      if not (@mat?.can_grow_into(@dish) else false) { @mat = threads.bare_straw(place) }
      if edit @mat is some(mat) { glass.paint(value, edit mat, @dish, game.album, @darkness) }
    }
  />
}
