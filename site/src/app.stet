import widgets/toasts
import ./board { Board }
import ./calendar { Calendar }
import ./dialogs { Dialogs }
import ./panels { Forecast, Logbook, Scores }
import ./turn { Turn }

view Page() {
  <div class="page dark">
    <header>
      <h1>"A Lane for the Convoy"</h1>
      <button on.click={dialogs.open(:new_match)}>"New match"</button>
    </header>
    <main>
      <Turn/>
      <div class="chart-column"><Calendar/><Board/></div>
      <aside><Forecast/><Scores/><Logbook/></aside>
    </main>
    <Dialogs/>
    <toasts.ToastList/>
  </div>
}
