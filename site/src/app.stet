import widgets/toasts
import ./views/bench { Bench }
import ./views/tray { Tray }

view Page() {
  <main class="light">
    <header class="masthead"><h1>"Ink Cap Matchmaking"</h1></header>
    <Bench/>
    <div class="desk"><Tray/></div>
    <toasts.ToastList/>
  </main>
}
