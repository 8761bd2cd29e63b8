// Reports on a million places with some tills that sent 0, and on a table with a billion holes.

import oddities { Table }
import random
import ./helpers/common { Wrong, check, product }

// It's usually about as fast as the steps by hand.
const most_times_slower = 3

fn capped(figure: Int, ceiling: Int?) -> Int { min(figure, ceiling else figure) }

fn check_a_million(ceiling: Int?) {
  var rng = random.new(1), table = Table<Int>.new(["a", "b", "c"]), zeros = 0
  for at in 0..1_000_000 {
    if rng.chance(0.1) { continue }
    labels: List<Text> = ["{at / 10_000}", "{at / 100 % 100}", "{at % 100}"]
    is_zero = rng.chance(0.001)
    table.add(labels, if is_zero { 0 } else { product(labels) })
    if is_zero { zeros += 1 }
  }

  report = oddities.report(table, ceiling: ceiling)
  check(report.scale == :logarithm, "logarithms weren't used")
  odd = report.outliers()
  check(odd.size == zeros and odd.all(cell => cell.value == 0), "the zeros aren't the outliers")
  var places = 0
  for cell in report.cells() {
    figure = capped(product(cell.labels), ceiling)
    check(cell.expected == :value(figure), "a cell has the wrong expected value")
    places += 1
  }

  for hole in report.holes() {
    figure = product(hole.labels)
    check(hole.expected == :value(capped(figure, ceiling)), "a hole has the wrong expected value")
    (low, high) = (capped(figure - 1, ceiling), capped(figure + 1, ceiling))
    check(hole.range?.low == low and hole.range?.high == high, "a range is wrong")
    places += 1
  }

  check(places == 1_000_000, "a cell or a hole was missed")
}

fn sparse_table() -> Table<Int> {
  var rng = random.new(1), table = Table<Int>.new(["a", "b", "c"])
  for at in 0..40_000 {
    labels = List.filled_by(3, _ => "{rng.below(1001)}")
    if not table.has(labels) {
      table.add(labels, if at == 0 { 0 } else { product(labels) })
    }
  }

  table
}

fn check_a_billion_holes() {
  table = sparse_table()

  // Other work on the machine may spoil a try, but hardly all of them.
  for tries_left in reverse 0..5 {
    start = Clock.monotonic()
    scale = oddities.polish(copy table).advice()?.scale
      else fail Wrong { what: "there's no advice" }
    by_hand = oddities.polish(oddities.rescale_lossy(table, scale)).outliers()
    done_by_hand = Clock.monotonic()
    odd = oddities.report(copy table).outliers()
    check(odd.size == by_hand.size + 1 and odd[0].value == 0, "the zero isn't the first outlier")
    if Clock.monotonic() - done_by_hand <= (done_by_hand - start) * most_times_slower { return }
    check(tries_left > 0, "the report is much slower than the steps by hand")
  }
}

fn main() {
  check_a_million(none)
  check_a_million(500_000)
  check_a_billion_holes()
}
