// The album's screen.
import browser
import icons { Icon }
import extra/zoomable { Zoom, Zoomable }
import widgets/dialog
import widgets/toasts
import ../game/game
import ../paint/framing
import ../paint/layout { Area }
import ../paint/tree
import ../viewport
import ./chart { Chart, turn_to_chart }
import ./picture { Picture }
import ./post { Letters, Shelf }
import ./strain { StrainCard }

pub view AlbumScreen() {
  <div class="desk">
    <div class="stack"><FamilyTree/><Chart/></div>
    <aside class="stack">
      <p class="muted">
        "Choose a portrait to rename its strain, or to take spores from its ink. "
        <button class="link" on.click={turn_to_chart()}>"Go to the ink chart"</button>
      </p>
      <Shelf/>
      <Letters/>
      <div class="row">
        <button class="primary" on.click={save_picture()}>
          <Icon name={icons.download}/>"Save as a picture"
        </button>
        <button class="ghost" on.click={game.start_over()}>"Start over"</button>
      </div>
    </aside>
  </div>
}

view FamilyTree() {
  var opened: Size? = none
  var zoom = Zoom()

  action bring_into_view(card: Area) {
    restart if running

    @zoom = framing.panned_to(@zoom, card)
    await next_draw()
    viewport.scroll_to_focus()
  }

  <Zoomable
    class="tree"
    class.at-top={framing.is_at_top(@zoom)}
    class.at-foot={framing.is_at_foot(@zoom)}
    label="Family album"
    zoom={edit @zoom}
  >
    <Portraits on.open={@opened = value} on.key_focus={bring_into_view(value)}/>
  </Zoomable>
  if @opened is some(id) and id < game.album.strains.size {
    <Closeup id={id} on.close={@opened = none}/>
  }
}

// on.key_focus hears of a card that the keyboard has reached. One that's being clicked doesn't
// count, since it has to stay under the pointer.
view Portraits(on.open: Size, on.key_focus: Area) {
  var traced: Size? = none
  live page = layout.arrange(game.album)
  live size = tree.canvas_size(@page)

  <div class="page">
    <Picture
      id="lines"
      width={@size.0}
      height={@size.1}
      aria-label="Lines of descent"
      subject={(game.album, @traced)}
      on.paint={tree.paint_lines(value, game.album, @page, @traced)}
    />
    <Picture
      id="cards"
      class="cards"
      width={@size.0}
      height={@size.1}
      aria-label="Portraits of {game.album.strains.size} strains"
      subject={game.album.strains}
      on.paint={tree.paint_cards(value, game.album, @page)}
    />
    // A clear button lies over each card.
    for id, strain in game.album.strains key id {
      card = @page.card_area(id)
      <button
        class="plain"
        aria-label="{strain.name}, {strain.ink().title()}"
        style.left="{100.0 * card.left}%"
        style.top="{100.0 * card.top}%"
        style.width="{100.0 * card.width}%"
        style.height="{100.0 * card.height}%"
        on.pointerenter={@traced = id}
        on.pointerleave={@traced = none}
        on.focus={
          @traced = id
          if document.query_selector(":focus-visible") is not none { on.key_focus(card) }
        }
        on.blur={@traced = none}
        on.click={on.open(id)}
      ></button>
    }
  </div>
}

view Closeup(id: Size, on.close) {
  var name = game.album.strains[id].name
  var objection: Text? = none

  <dialog.Dialog class="closeup" aria-label="Strain" on.close={on.close()}>
    <StrainCard id={id}/>
    <form on.submit={@objection = game.rename(id, @name)}>
      <input aria-label="Name" value={edit @name}/>
      <button>"Rename"</button>
      <button type="button" class="primary" autofocus on.click={on.close()}>"Close"</button>
    </form>
    if @objection is some(objection) { <p role="alert" class="danger">{objection}</p> }
  </dialog.Dialog>
}

action save_picture() {
  skip if running

  page = layout.arrange(game.album)
  canvas = document.create_element("canvas")
  (width, height) = tree.canvas_size(page)
  canvas.width = width
  canvas.height = height
  tree.paint_whole(canvas, game.album, page)
  if await canvas.blob("image/png") is some(picture) {
    Files.download(File([picture], "ink-cap-album.png"))
  } else {
    toasts.show("This browser couldn't make the picture.", kind: :error)
  }
}
