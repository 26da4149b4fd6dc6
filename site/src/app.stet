import widgets/dialog
import widgets/toasts
import ./views/bench { Bench, Timekeeper }
import ./views/tray { Tray }
import ./views/verdicts { Verdicts }

view Page() {
  <main class="light">
    <header class="masthead"><h1>"Ink Cap Matchmaking"</h1><Timekeeper/></header>
    <Bench/>
    <div class="desk"><Tray/><Verdicts/></div>
    <dialog.ConfirmDialog/>
    <toasts.ToastList/>
  </main>
}
