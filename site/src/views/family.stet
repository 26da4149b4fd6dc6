// The album's screen.
import browser
import icons { Icon }
import extra/zoomable { Zoom, Zoomable }
import widgets/dialog
import widgets/toasts
import ../game/game
import ../paint/layout { card_height, card_width, page_width }
import ../paint/tree
import ./chart { Chart, turn_to_chart }
import ./picture { Picture }
import ./post { Letters, Shelf }
import ./strain { StrainCard }

pub view AlbumScreen() {
  <div class="desk">
    <div class="stack"><FamilyTree/><Chart/></div>
    <aside class="stack">
      <p class="muted">
        "Choose a portrait to rename its strain, or to take spores from its ink. "
        <button class="link" on.click={turn_to_chart()}>"Go to the ink chart"</button>
      </p>
      <Shelf/>
      <Letters/>
      <div class="row">
        <button class="primary" on.click={save_picture()}>
          <Icon name={icons.download}/>"Save as a picture"
        </button>
        <button class="ghost" on.click={game.start_over()}>"Start over"</button>
      </div>
    </aside>
  </div>
}

view FamilyTree() {
  var traced: Size? = none
  var opened: Size? = none
  var zoom = Zoom()
  live page = layout.arrange(game.album)
  live width = (page_width * tree.sharpness(@page)).to_int_clamped()
  live height = (@page.height * tree.sharpness(@page)).to_int_clamped()

  // The frame shows this share of the page on each side of its middle.
  live reach = 0.5 / @zoom.scale

  // Pans no further than it takes to show a card, and scrolls the window to it.
  action bring_into_view(id: Size) {
    restart if running

    card = @page.places[id]
    @zoom = Zoom(
      @zoom.scale,
      nearest_middle(@zoom.x, @reach, card.x / page_width, card_width / 2.0 / page_width),
      nearest_middle(
        @zoom.y,
        @reach,
        (card.y + card_height / 2.0) / @page.height,
        card_height / 2.0 / @page.height,
      ),
    )
    await next_draw()
    button = document.active_element else return
    fits = button.get_bounding_client_rect().height <= F64(Window.size().1)
    button.scroll_into_view(block: if fits { :nearest } else { :center })
  }

  <Zoomable
    class="tree"
    class.at-top={@zoom.y - @reach < 0.0001}
    class.at-foot={@zoom.y + @reach > 0.9999}
    label="Family album"
    zoom={edit @zoom}
  >
    <div class="page">
      <Picture
        id="lines"
        width={@width}
        height={@height}
        aria-label="Lines of descent"
        subject={(game.album, @traced)}
        on.paint={tree.paint_lines(value, game.album, @page, @traced)}
      />
      <Picture
        id="cards"
        class="cards"
        width={@width}
        height={@height}
        aria-label="Portraits of {game.album.strains.size} strains"
        subject={game.album.strains}
        on.paint={tree.paint_cards(value, game.album, @page)}
      />
      // A clear button lies over each card.
      for id, strain in game.album.strains key id {
        <button
          class="plain"
          aria-label="{strain.name}, {strain.ink().title()}"
          style.left="{100.0 * (@page.places[id].x - card_width / 2.0) / page_width}%"
          style.top="{100.0 * @page.places[id].y / @page.height}%"
          style.width="{100.0 * card_width / page_width}%"
          style.height="{100.0 * card_height / @page.height}%"
          on.pointerenter={@traced = id}
          on.pointerleave={@traced = none}
          on.focus={
            @traced = id

            // A card that's being clicked has to stay under the pointer.
            if document.query_selector(":focus-visible") is not none { bring_into_view(id) }
          }
          on.blur={@traced = none}
          on.click={@opened = id}
        ></button>
      }
    </div>
  </Zoomable>
  if @opened is some(id) and id < game.album.strains.size {
    <Closeup id={id} on.close={@opened = none}/>
  }
}

// The nearest middle for the frame at which it holds a card, or is centered on one that's too
// large.
fn nearest_middle(middle: F64, reach: F64, card_middle: F64, card_reach: F64) -> F64 {
  slack = max(reach - card_reach, 0.0)
  middle.clamp(card_middle - slack, card_middle + slack)
}

view Closeup(id: Size, on.close) {
  var name = game.album.strains[id].name
  var objection: Text? = none

  <dialog.Dialog class="closeup" aria-label="Strain" on.close={on.close()}>
    <StrainCard id={id}/>
    <form on.submit={@objection = game.rename(id, @name)}>
      <input aria-label="Name" value={edit @name}/>
      <button>"Rename"</button>
      <button type="button" class="primary" autofocus on.click={on.close()}>"Close"</button>
    </form>
    if @objection is some(objection) { <p role="alert" class="danger">{objection}</p> }
  </dialog.Dialog>
}

action save_picture() {
  skip if running

  page = layout.arrange(game.album)
  canvas = document.create_element("canvas")
  canvas.width = page_width * tree.sharpness(page)
  canvas.height = page.height * tree.sharpness(page)
  tree.paint_whole(canvas, game.album, page)
  if await canvas.blob("image/png") is some(picture) {
    Files.download(File([picture], "ink-cap-album.png"))
  } else {
    toasts.show("This browser couldn't make the picture.", kind: :error)
  }
}
