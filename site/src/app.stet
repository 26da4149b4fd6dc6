import browser
import widgets/dialog
import widgets/tabs
import widgets/toasts
import ./game/dealing
import ./game/game { Screen }
import ./paint/specimen
import ./rules/album
import ./rules/dish
import ./rules/garden
import ./views/bench { Bench, Timekeeper }
import ./views/family { AlbumScreen }
import ./views/plan { Matchmaker }
import ./views/post { NextLetter }
import ./views/results { Results }
import ./views/strain { Morning }
import ./views/tray { Tray }
import ./views/verdicts { Verdicts }

// Only the clock moves the garden on, so nothing gets round its rule that the bench is in view.
claim never uses garden.Garden.tick except [game.tick]

// A meeting is seen only by a look at the screen, at its spot or at the morning's dialog.
claim never uses garden.Garden.see except [game.look, garden.Garden.see_join]
claim never uses garden.Garden.see_join except [game.read_parents]

// Only the clock's tick can get at a mating gene, so no view can read one or grow a dish ahead of
// time. The specimens on the Results screen have spores of their own.
claim never uses album.Album.genome except [album.Album.looks_of, game.tick, specimen.paint]

// Even a tick reads them only when two colonies meet, or when their ink goes into the album.
claim never uses album.Album.genome except [
  album.Album.looks_of,
  dish.Dish.note_meetings,
  album.Album.enter,
  specimen.paint,
]

// Every set of spores is dealt at random.
claim never uses garden.Garden.take_spores except [dealing.deal_spores]

// A page test can ask only for the attributes that it knows of. secrecy.tests has to compare them
// all, so it sends this event, and reads the whole markup from outside the body.
task answer_inspection {
  document.on("inspect", _ => document.document_element.dataset.markup = document.body.outer_html)
  await sleep(forever)
}

view Page() {
  <main class="light">
    <header class="masthead">
      <h1>"Ink Cap Matchmaking"</h1>
      <tabs.Tabs
        id="screens"
        aria-label="Screens"
        items={Screen.all}
        selected={game.screen}
        on.select={game.turn_to(value)}
      >
        view label(screen) { {screen.label} }
      </tabs.Tabs>
      <Timekeeper/>
    </header>
    <tabs.Panel id="screens" key={game.replacements}>
      match game.screen {
        :bench => {
          <Bench/>
          <Matchmaker/>
          <div class="desk">
            <Tray/>
            <aside class="stack"><NextLetter/><Verdicts/></aside>
          </div>
        }
        :album => <AlbumScreen/>
        :results => <Results/>
      }
    </tabs.Panel>
    if not game.newcomers.is_empty() { <Morning/> }
    <dialog.ConfirmDialog/>
    <toasts.ToastList/>
  </main>
}
