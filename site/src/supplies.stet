// What each side has left to spend this winter.
import icons { Icon }
import ./choice
import ./session
import ./winter { coal_per_winter, snaps_per_winter }
import ./words

pub view Supplies() {
  live winter = session.game.winter

  <section class="panel supplies" aria-label="Supplies left">
    <p class="captain">
      <span>"Coal: " <b>{words.sacks(@winter.coal)}</b></span>
      <span class="stock">
        for i in 0..coal_per_winter {
          <span class.is-spent={i >= @winter.coal}><Icon name={icons.flame}/></span>
        }
      </span>
    </p>
    <p class="frost">
      <span>"Cold snaps: " <b>"{@winter.snaps}"</b></span>
      <span class="stock">
        for i in 0..snaps_per_winter {
          <span class.is-spent={i >= @winter.snaps}><Icon name={icons.snowflake}/></span>
        }
      </span>
    </p>
    <button
      class="small"
      class.is-ready={choice.is_snap_ready}
      disabled={not choice.can_snap}
      on.click={choice.toggle_snap()}
    >
      if choice.is_snap_ready { "Put it away" } else { "Ready a snap" }
    </button>
  </section>
}
