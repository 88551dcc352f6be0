// The dialogs, of which only one shows at a time.
import icons { Icon }
import widgets/dialog { Dialog }
import ./game { Player }
import ./help { Rules }
import ./new_match { NewMatch }
import ./session
import ./words

pub type Topic = new_match | rules

var topic: Topic? = none

pub fn open(chosen: Topic) { @topic = chosen }

pub view Dialogs() {
  match @topic {
    some(:new_match) => <NewMatch on.close={@topic = none}/>
    some(:rules) => <Rules on.close={@topic = none}/>
    none => {}
  }
  if session.is_resting { <Outcome/> }
}

// This can be put away, for a look at the final board.
view Outcome() {
  var is_dismissed = false
  live opener = session.game.setup.first_captain

  if @topic is none and not @is_dismissed {
    <Dialog class="outcome" aria-label="The winter's result" on.close={@is_dismissed = true}>
      <h2>{words.outcome(session.game)}</h2>
      if session.game.iced_in_on() is some(night) { <p>{words.iced_in(night)}</p> }
      <p>{words.outcome_detail(session.game)}</p>
      <Fleet player={@opener}/>
      if session.game.stage() == :finished { <Fleet player={@opener.other()}/> }
      <footer>
        <button on.click={@is_dismissed = true}>"See the chart"</button>
        <GoOn autofocus/>
      </footer>
    </Dialog>
  }
}

// A captain's ships, with a row for each convoy.
view Fleet(player: Player) {
  <div class="fleet">
    <p>
      {words.player_name(session.game.setup, player)}
      <b>"{session.game.total_of(player)}"</b>
    </p>
    <ul>
      for i, ships in session.game.convoys_of(player) key i {
        <li>
          <small>"{ships}"</small>
          for _ in 0..ships { <Icon name={icons.ship}/> }
        </li>
      }
    </ul>
  </div>
}

// The button for whatever follows a winter.
pub view GoOn(...button) {
  live is_half_time = session.game.stage() == :half_time

  <button
    class="primary"
    on.click={if @is_half_time { session.swap_roles() } else { open(:new_match) }}
    ...
  >
    if @is_half_time { "Swap roles" } else { "Play again" }
  </button>
}
