// Checks that the slope, which the advice starts from, takes about as long as the polish does on
// sparse ratings. Their effects have many ties.

import oddities { Table }
import random

// It's usually two to five times, and about twelve with only two ratings to a user, of 1 or 2.
const most_times_slower = 20

data TooSlow { polish: Duration, slope: Duration }

fn ratings(cells: Int, per_user: Int, top: Int) -> Table<Int> {
  users = cells / per_user
  var rng = random.new(1), table = Table<Int>.new(["user", "film"])
  merits = List.filled_by(users / 2, _ => rng.normal())
  for user in 0..users {
    mood = rng.normal()
    for _ in 0..per_user {
      film = rng.below(merits.size)
      stars = F64(top + 1) / 2.0 + F64(top) / 8.0 * (mood + merits[film] + 1.3 * rng.normal())
      labels: List<Text> = ["{user}", "{film}"]
      if not table.has(labels) { table.add(labels, stars.round().to_int_clamped(1, top)) }
    }
  }

  table
}

fn check_speed(table: Table<Int>) {
  // Other work on the machine may spoil a try, but hardly all of them.
  for tries_left in reverse 0..5 {
    start = Clock.monotonic()
    fit = oddities.polish(copy table)
    polished = Clock.monotonic()
    if fit.diagnostic_slope() is none { panic("there's no slope") }
    (polish, slope) = (polished - start, Clock.monotonic() - polished)
    if slope <= polish * most_times_slower { return }
    if tries_left == 0 { fail TooSlow { polish, slope } }
  }
}

fn main() {
  for per_user in [10, 5, 3, 2] {
    for top in [2, 5, 10] { check_speed(ratings(12_000, per_user, top)) }
  }
}
