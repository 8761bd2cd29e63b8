// Checks that the slope, which the advice starts from, takes about as long as the polish does on
// sparse ratings. Their effects have many ties.

import oddities { Table }
import random

// It's usually two to five times. The rest is room for a busy machine.
const most_times_slower = 20

data TooSlow { polish: Duration, slope: Duration }

fn ratings(cells: Int, per_user: Int, top: Int) -> Table<Int> {
  users = cells / per_user
  var rng = random.new(1), table = Table<Int>.new(["user", "film"])
  merits = List.filled_by(users / 2, _ => rng.normal())
  for user in 0..users {
    mood = rng.normal()
    for _ in 0..per_user {
      film = rng.below(merits.size)
      stars = F64(top + 1) / 2.0 + F64(top) / 8.0 * (mood + merits[film] + 1.3 * rng.normal())
      labels: List<Text> = ["{user}", "{film}"]
      if not table.has(labels) { table.add(labels, stars.round().to_int_clamped(1, top)) }
    }
  }

  table
}

fn check_speed(take table: Table<Int>) {
  var start = Clock.monotonic()
  fit = oddities.polish(table)
  polish = Clock.monotonic() - start

  // A pause may slow one try, but hardly three.
  var slope = 0s
  for _ in 0..3 {
    start = Clock.monotonic()
    if fit.diagnostic_slope() is none { panic("there's no slope") }
    slope = Clock.monotonic() - start
    if slope <= polish * most_times_slower { return }
  }

  fail TooSlow { polish, slope }
}

fn main() { check_speed(ratings(12_000, 3, 5)) }
