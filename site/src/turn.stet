// Says whose move it is, and what the channel that they're pointing at would do.
import icons { Icon }
import ./session
import ./words

live preview = if session.awaits_person and session.pointed is some(at) {
  session.game.winter.effect_of(at).map(words.preview)
} else {
  none
}

pub view Turn() {
  live role = session.game.winter.turn()

  <section class="panel turn {@role.name}" role="status">
    <h2>
      <Icon name={if @role == :captain { icons.ship_wheel } else { icons.snowflake }}/>
      {words.turn(session.game)}
    </h2>
    <p>{@preview else words.instruction(session.game)}</p>
  </section>
}
