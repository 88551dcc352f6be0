import widgets/toasts
import ./board { Board }
import ./turn { Turn }

view Page() {
  <div class="page dark">
    <header>
      <h1>"A Lane for the Convoy"</h1>
    </header>
    <main>
      <Turn/>
      <div class="chart-column"><Board/></div>
    </main>
    <toasts.ToastList/>
  </div>
}
