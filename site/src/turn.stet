// Says whose move it is, and what the previewed move would do.
import icons { Icon }
import ./choice
import ./convoy
import ./dialogs { GoOn }
import ./last_night { most_ships_after }
import ./session
import ./words

live preview = if choice.previewed is some(at) {
  session.game.winter.effect_of(choice.move_on(at))
} else {
  none
}

live shown_hint = if choice.previewed == choice.hint?.at { choice.hint } else { none }

// The panel lies over unseen ones that have the longest texts. So whatever the window and the font,
// neither a preview nor the next turn changes its height, and the chart stays under the pointer.
pub view Turn() {
  live is_last_night = session.game.winter.is_last_night() and session.awaits_person

  <div class="layers">
    <Status/>
    for text in words.all_instructions() { <Spacer>{text}</Spacer> }
    for text in words.longest_previews {
      <Spacer>
        <b>"Hint: "</b>
        {text}
        if @is_last_night { " {words.last_convoy_limit(88)}" }
      </Spacer>
    }
  </div>
}

view Spacer(children: view()) {
  <div class="panel spacer" aria-hidden="true">
    <h2><Icon name={icons.ship_wheel}/>{words.turn(session.game.setup, :two, :captain)}</h2>
    <div><p>children()</p></div>
  </div>
}

view Status() {
  live winter = session.game.winter
  live is_moving = not convoy.is_under_way and not @winter.is_over()

  <section
    class="panel turn {if @is_moving { @winter.turn().name } else { "convoy" }}"
    role="status"
  >
    if convoy.is_under_way {
      <h2><Icon name={icons.ship}/>"Day {@winter.day()} is a sailing day"</h2>
      <div>
        <p>{words.departure(@winter.survey.ships)}</p>
        <button on.click={convoy.end_sailing()}>"Skip"</button>
      </div>
    } else if session.is_resting {
      <h2><Icon name={icons.anchor}/>{words.outcome(session.game)}</h2>
      if session.game.iced_in_on() is some(night) { <p class="reason">{words.iced_in(night)}</p> }
      <div><p>{words.outcome_detail(session.game)}</p><GoOn/></div>
    } else {
      <h2>
        <Icon name={if @winter.turn() == :captain { icons.ship_wheel } else { icons.snowflake }}/>
        {words.turn(session.game.setup, session.game.player_to_move(), @winter.turn())}
      </h2>
      <div>
        <p>
          if @shown_hint is not none { <b>"Hint: "</b> }
          if @preview is some(effect) {
            {words.preview(effect, is_snap_ready: choice.is_snap_ready)}
          } else {
            {words.instruction(session.game, choice.is_snap_ready)}
          }
          if @winter.is_last_night() and @shown_hint is some(move) {
            " {words.last_convoy_limit(most_ships_after(@winter, move))}"
          }
        </p>
      </div>
    }
  </section>
}
