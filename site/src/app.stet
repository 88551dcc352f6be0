import widgets/toasts
import ./board { Board }
import ./calendar { Calendar }
import ./panels { Forecast, Logbook, Scores }
import ./turn { Turn }

view Page() {
  <div class="page dark">
    <header>
      <h1>"A Lane for the Convoy"</h1>
    </header>
    <main>
      <Turn/>
      <div class="chart-column"><Calendar/><Board/></div>
      <aside><Forecast/><Scores/><Logbook/></aside>
    </main>
    <toasts.ToastList/>
  </div>
}
