// Says whose move it is, and what the channel that they're pointing at would do.
import icons { Icon }
import ./dialogs { GoOn }
import ./last_night { most_ships_after }
import ./session
import ./words

live preview = if session.considered is some(at) {
  session.game.winter.effect_of(session.move_on(at))
} else {
  none
}

live shown_hint = if session.considered == session.hint?.at { session.hint } else { none }

pub view Turn() {
  live winter = session.game.winter
  live is_moving = session.sailing is none and not @winter.is_over()

  <section
    class="panel turn {if @is_moving { @winter.turn().name } else { "convoy" }}"
    role="status"
  >
    if session.sailing is not none {
      <h2><Icon name={icons.ship}/>"Day {@winter.day()} is a sailing day"</h2>
      <div>
        <p>{words.departure(@winter.survey.ships)}</p>
        <button on.click={session.end_sailing()}>"Skip"</button>
      </div>
    } else if session.is_resting {
      <h2><Icon name={icons.anchor}/>{words.outcome(session.game)}</h2>
      if session.game.iced_in_on() is some(night) { <p class="reason">{words.iced_in(night)}</p> }
      <div><p>{words.outcome_detail(session.game)}</p><GoOn/></div>
    } else {
      <h2>
        <Icon name={if @winter.turn() == :captain { icons.ship_wheel } else { icons.snowflake }}/>
        {words.turn(session.game)}
      </h2>
      <div class.is-last-night={@winter.is_last_night() and session.awaits_person}>
        <p>
          if @shown_hint is not none { <b>"Hint: "</b> }
          if @preview is some(effect) {
            {words.preview(effect, is_snap_ready: session.is_snap_ready)}
          } else {
            {words.instruction(session.game, session.is_snap_ready)}
          }
          if @winter.is_last_night() and @shown_hint is some(move) {
            " {words.last_convoy_limit(most_ships_after(@winter, move))}"
          }
        </p>
      </div>
    }
  </section>
}
