// The panels beside the chart: the list of figures, the forecast, the scores and the log.
import fields
import extra/data_table
import ./chart { channel_name }
import ./choice
import ./game { Game, Player }
import ./session
import ./winter { sailing_days }
import ./words

pub view Figures() {
  <section class="panel figures">
    <h2>"Moves that change the convoy"</h2>
    // Each new list starts from its top, where the largest change is.
    <div key={choice.figures}>
      if not session.awaits_person {
        <p>"These show when it's your move."</p>
      } else if choice.figures.is_empty() {
        <p>"No move would change it at once."</p>
      }
      <ul>
        for figure in choice.figures key figure.at {
          channel = session.game.winter.channels[figure.at]
          <li>
            <span>{channel_name(channel)}</span>
            <small>"width {channel.width}"</small>
            <b class="figure">{words.signed(figure.change)}</b>
          </li>
        }
      </ul>
    </div>
  </section>
}

pub view Forecast() {
  live winter = session.game.winter

  <section class="panel forecast">
    <h2>
      if @winter.is_over() { "Room at the winter's end" } else { "If the convoy sailed now" }
    </h2>
    <p class="convoy-size">{words.ships(@winter.survey.ships)}</p>
    if @winter.survey.bottleneck.is_empty() {
      <p>"Every lane to the sea is locked."</p>
    } else {
      <p>"That's the width of the " <mark>"bottleneck"</mark> ":"</p>
    }
    <ul>
      for at in @winter.survey.bottleneck {
        channel = @winter.channels[at]
        <li>
          <span>{channel_name(channel)}</span>
          <span class="pips" style.--count={channel.width}></span>
          <b>"{channel.width}"</b>
        </li>
      }
    </ul>
  </section>
}

data Score { name: Text, first: Text, second: Text, third: Text, total: Int }
Score is fields.Fields

fn score(game: Game, player: Player) -> Score {
  convoys = game.convoys_of(player).map(ships => "{ships}")
  Score {
    name: words.player_name(game.setup, player),
    first: convoys.get(0) else "–",
    second: convoys.get(1) else "–",
    third: convoys.get(2) else "–",
    total: game.total_of(player),
  }
}

pub view Scores() {
  live opener = session.game.setup.first_captain
  live rows = [@opener, @opener.other()].map(player => score(session.game, player))
  live columns = [
    data_table.column("name", "Captain", sortable: false),
    data_table.column("first", "Day {sailing_days[0]}", sortable: false, numeric: true),
    data_table.column("second", "Day {sailing_days[1]}", sortable: false, numeric: true),
    data_table.column("third", "Day {sailing_days[2]}", sortable: false, numeric: true),
    data_table.column("total", "Total", sortable: false),
  ]
  live table = data_table.table(@rows, row => row.name, @columns)

  <section class="panel scores">
    <data_table.Table table={@table} label="Ships brought through" cards={false}/>
  </section>
}

pub view Logbook() {
  <section class="panel logbook">
    <h2>"Log of chart {session.game.chart.number}"</h2>
    if session.game.log.is_empty() {
      <p>
        "The icebreaker lies in the harbor. Each day it widens one channel, and each night the "
        "frost narrows another. Three convoys will sail for the sea, and then the roles swap. "
        "The captain who gets more ships through wins."
      </p>
    }
    <ul>
      for i, effect in session.game.log.reversed() key i {
        <li class={effect.deed.name}>
          <small>"{if effect.deed == :widen { "Day" } else { "Night" }} {effect.day}"</small>
          <span>{words.log_entry(effect)}</span>
          <b>{words.signed(effect.new_ships - effect.old_ships)}</b>
        </li>
      }
    </ul>
  </section>
}
