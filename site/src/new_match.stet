// The form that sets up a match.
import widgets/dialog { Dialog }
import ./chart { ChartNumber, chart_count }
import ./game { Player, Setup }
import ./opponent { Skill }
import ./session

table advice(computer: Skill?, has_supplies: Bool) -> Str {
  some(:deckhand)   | _     => "makes a mistake now and then"
  some(:pilot)      | _     => "thinks two days ahead"
  some(:ice_master) | true  => "thinks three days ahead"
  some(:ice_master) | false => "thinks four days ahead"
  none              | _     => "takes turns with you at this screen"
}

pub view NewMatch(on.close) {
  var computer = session.game.setup.computer
  var first_captain = session.game.setup.first_captain
  var has_supplies = true
  var number = ChartNumber.of(1 + Random.below(chart_count))

  fn start() {
    chosen = @number else return
    session.start(Setup {
      chart: chosen,
      computer: @computer,
      first_captain: @first_captain,
      has_supplies: @has_supplies,
    })

    on.close()
  }

  <Dialog aria-label="A new match" on.close={on.close()}>
    <h2>"A new match"</h2>
    <form on.submit={start()}>
      <fieldset>
        <legend>"Your opponent"</legend>
        for skill in Skill.all {
          <Opponent choice={skill} has_supplies={@has_supplies} chosen={edit @computer}/>
        }
        <Opponent choice={none} has_supplies={@has_supplies} chosen={edit @computer}/>
      </fieldset>
      <label><input type="checkbox" checked={edit @has_supplies}/>"Coal and cold snaps"</label>
      <label>
        "Your role in the first winter"
        <select value={edit @first_captain}>
          <option value={Player.one.name}>"Captain"</option>
          <option value={Player.two.name}>"Frost"</option>
        </select>
      </label>
      <label>
        "Chart number"
        <input inputmode="numeric" required value={edit @number}/>
        <small>
          "There are charts from 1 to {chart_count}. You're on {session.game.chart.number}."
        </small>
      </label>
      <footer>
        <button type="button" on.click={on.close()}>"Cancel"</button>
        <button class="primary" disabled={@number is none}>"Cast off"</button>
      </footer>
    </form>
  </Dialog>
}

view Opponent(choice: Skill?, has_supplies: Bool, edit chosen: Skill?) {
  <label>
    <input type="radio" name="opponent" checked={@chosen == choice} on.change={@chosen = choice}/>
    <span>
      <b>{choice?.title else "A friend"}</b> " "
      <span class="muted">{advice(choice, has_supplies)}</span>
    </span>
  </label>
}
