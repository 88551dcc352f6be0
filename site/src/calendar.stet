// The winter's days, with the sailing days announced among them.
import icons { Icon }
import ./session
import ./winter { last_day, sailing_days }
import ./words

pub view Calendar() {
  live today = session.game.iced_in_on() else session.game.winter.day()

  <ol class="calendar" aria-label="The days of the winter">
    for day in 1..=last_day {
      <li
        class.is-past={day < @today}
        class.is-sailing={sailing_days.has(day)}
        aria-current={if day == @today { "step" } else { "false" }}
      >
        <span>"{day}"</span>
        if sailing_days.find(day) is some(number) {
          <Icon name={icons.ship}/>
          <b>{session.game.winter.convoys.get(number).map(words.ships) else "Convoy"}</b>
        }
      </li>
    }
  </ol>
}
