import widgets/toasts
import ./announcer { Announcer }
import ./board { Board }
import ./calendar { Calendar }
import ./dialogs { Dialogs }
import ./focus
import ./help { Legend }
import ./panels { Figures, Forecast, Logbook, Scores }
import ./session
import ./supplies { Supplies }
import ./toolbar { Toolbar }
import ./turn { Turn }

view Page() {
  <div
    class="page dark"
    on.keydown={
      focus.note_key(event)
      toolbar.press(event)
    }
  >
    <header>
      <hgroup>
        <h1>"A Lane for the Convoy"</h1>
        <p>
          if session.game.first_convoys is none { "First winter" } else { "Second winter" }
        </p>
      </hgroup>
      <Toolbar/>
    </header>
    <Announcer/>
    <main>
      <Turn/>
      if session.game.setup.has_supplies { <Supplies/> }
      <div class="chart-column"><Calendar/><Board/><Legend/></div>
      <aside><Figures/><Forecast/><Scores/><Logbook/></aside>
    </main>
    <Dialogs/>
    <toasts.ToastList/>
  </div>
}
