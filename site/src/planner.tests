import ./chart { Chart }
import ./fixtures { spent }
import ./opponent { choose }
import ./search { rating }

test "the pilot and the ice master use both supplies, but not where less is rated as well" {
  set_time_limit(120s)
  skill = each(Skill.pilot, Skill.ice_master)
  var winter = Winter(Chart(each(1, 2)).channels, has_supplies: true)
  while choose(winter, skill) is some(chosen) {
    for other in candidates(winter) {
      if spent(winter, other) >= spent(winter, chosen) or winter.is_last_night() { continue }
      expect rating(winter, other, skill) != rating(winter, chosen, skill)
    }

    winter.play(chosen)
  }

  expect winter.coal < 6 and winter.snaps < 2
}
