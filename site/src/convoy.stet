// The convoy that's on its way to the sea, if there is one.
import ./game { Game }
import ./voyage { Voyage }

pub data Sailing { voyage: Voyage, departure: Moment }

pub var sailing: Sailing? = none
pub live is_under_way = @sailing is not none

// Sends out any convoy that one step of the match has scored. The 0s of icing in have no ships.
pub fn launch_if_due(before: Game, after: Game) {
  if after.winter.convoys.size <= before.winter.convoys.size or after.winter.is_iced_in() { return }
  @sailing = Sailing { voyage: Voyage(after.chart, after.winter.survey), departure: Clock.now() }
}

pub fn end_sailing() { @sailing = none }

task see_convoy_out {
  run while @is_under_way

  await sleep(@sailing?.voyage.duration() else 0s)
  end_sailing()
}
