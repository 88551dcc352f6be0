import random
import ./chart { Chart, ChartNumber }
import ./winter { Winter }

// The length of each part that a line may end after.
fn lengths(text: Str) -> List<Int> {
  text.replace("–", "– ").words().list().map(word => word.char_count())
}

// Whether one text comes from another by shortening some words and leaving others out.
fn is_no_longer_than(text: Str, longer: Str) -> Bool {
  needed = lengths(text)
  var placed = 0
  for room in lengths(longer) {
    if needed.get(placed) is some(length) and length <= room { placed += 1 }
  }

  placed == needed.size
}

test "no preview is longer than those that the page keeps room for" (
  number: ChartNumber,
  seed: u32,
) {
  var rng = random.new(seed)
  var winter = Winter(Chart(number).channels, has_supplies: true)
  while rng.choice(winter.allowed_moves()) is some(move) {
    effect = winter.effect_of(move) else panic("that move was allowed")
    text = preview(effect, is_snap_ready: move.is_snap)
    expect longest_previews.any(longest => is_no_longer_than(text, longest))
    winter.play(move)
  }
}
