// Says whose move it is, and what the previewed move would do.
import icons { Icon }
import ./choice
import ./convoy
import ./dialogs { GoOn }
import ./game { Player }
import ./last_night { most_ships_after }
import ./session
import ./winter { Role }
import ./words { Advice }

live preview = if choice.previewed is some(at) {
  session.game.winter.effect_of(choice.move_on(at))
} else {
  none
}

live shown_hint = if choice.previewed == choice.hint?.at { choice.hint } else { none }

live current_advice = Advice {
  text: match @preview {
    some(effect) => words.preview(effect, is_snap_ready: choice.is_snap_ready)
    none => words.instruction(session.game, choice.is_snap_ready)
  },
  is_hint: @shown_hint is not none,
  most_ships: if session.game.winter.is_last_night() and @shown_hint is some(move) {
    most_ships_after(session.game.winter, move)
  } else {
    none
  },
}

// The panel lies over unseen ones that have the longest texts. So whatever the window and the font,
// neither a preview nor the next turn changes its height, and the chart stays under the pointer.
pub view Turn() {
  live is_last_night = session.game.winter.is_last_night() and session.awaits_person

  <div class="layers">
    <Status/>
    for i, advice in words.longest_advice(@is_last_night) key i {
      <div class="panel spacer" aria-hidden="true">
        // No heading is longer than the second player's as captain.
        <Prompt player={:two} role={:captain} advice={advice}/>
      </div>
    }
  </div>
}

// This stays one element whatever it shows, so that a screen reader follows it.
view Status() {
  live winter = session.game.winter
  live is_moving = not convoy.is_under_way and not @winter.is_over()

  <section
    class="panel turn {if @is_moving { @winter.turn().name } else { "convoy" }}"
    role="status"
  >
    if convoy.is_under_way {
      <Departure/>
    } else if session.is_resting {
      <WintersEnd/>
    } else {
      <Prompt
        player={session.game.player_to_move()}
        role={@winter.turn()}
        advice={@current_advice}
      />
    }
  </section>
}

view Prompt(player: Player, role: Role, advice: Advice) {
  <h2>
    <Icon name={if role == :captain { icons.ship_wheel } else { icons.snowflake }}/>
    {words.turn(session.game.setup, player, role)}
  </h2>
  <div>
    <p>
      if advice.is_hint { <b>"Hint: "</b> }
      {advice.text}
      if advice.most_ships is some(count) { " {words.last_convoy_limit(count)}" }
    </p>
  </div>
}

view Departure() {
  <h2><Icon name={icons.ship}/>"Day {session.game.winter.day()} is a sailing day"</h2>
  <div>
    <p>{words.departure(session.game.winter.survey.ships)}</p>
    <button on.click={convoy.end_sailing()}>"Skip"</button>
  </div>
}

view WintersEnd() {
  <h2><Icon name={icons.anchor}/>{words.outcome(session.game)}</h2>
  if session.game.iced_in_on() is some(night) { <p class="reason">{words.iced_in(night)}</p> }
  <div><p>{words.outcome_detail(session.game)}</p><GoOn/></div>
}
