import widgets/dialog
import widgets/toasts
import ./game
import ./views/bench { Bench, Timekeeper }
import ./views/strain { Morning }
import ./views/tray { Tray }
import ./views/verdicts { Verdicts }

view Page() {
  <main class="light">
    <header class="masthead"><h1>"Ink Cap Matchmaking"</h1><Timekeeper/></header>
    <Bench/>
    <div class="desk"><Tray/><Verdicts/></div>
    if not game.newcomers.is_empty() { <Morning/> }
    <dialog.ConfirmDialog/>
    <toasts.ToastList/>
  </main>
}
