// Finds which holes the observed cells determine, and how many of those cells any effects could
// fit.
//
// Effects can be changed in some ways that no observed cell notices, such as adding 1 to every row
// and taking 1 from every column. If such a change would move a hole's fitted value, then that
// value is an accident of the order of the sweeps. With two axes that only happens to labels that
// aren't connected, but with more it takes Gaussian elimination to tell.

import ./layout { Layout }

// The elimination is modulo this prime, since floats would round, and fractions would grow to
// thousands of digits. It can only mislead if the prime divides one of the layout's determinants.
const prime = (1 << 61) - 1

// `rank` may add up this many terms for each label of each cell, and `least_work` more.
const work_per_label = 20
const least_work = 1_000_000

type Residue = Int where 0 <= it < prime

// A linear combination of the changes to the labels that are still free. It has no zero terms.
type Combination { terms: Map<Size, Residue> = Map() }

// For each label, how its effect can change unnoticed.
pub type Slack { changes: List<Combination> }

pub fn Slack.new(layout: Layout) -> Slack {
  var elimination = Elimination.new(layout.label_count())
  for cell in elimination_order(layout) { elimination.observe(layout.cells[cell]) }
  Slack { changes: elimination.changes }
}

// How many of the cells can have any values at all, and still be fitted exactly. Returns none if
// finding out would take longer than the polish, as on a large table that's sparse and tangled.
pub fn rank(layout: Layout) -> Size? {
  max_work = least_work + work_per_label * layout.axis_count * layout.cells.size
  var elimination = Elimination.new(layout.label_count())
  for cell in elimination_order(layout) {
    elimination.observe(layout.cells[cell])
    if elimination.work > max_work { return none }
  }

  elimination.tied_count
}

type Elimination {
  changes: List<Combination>,  // For each label.
  users: List<Set<Size>>,      // For each free label, those whose changes may mention it.
  tied_count: Size = 0,
  work: Int = 0,  // How many terms have been added up.
}

// At first each label is free.
fn Elimination.new(label_count: Size) -> Elimination {
  Elimination {
    changes: List.filled_by(label_count, label => Combination {
      terms: Map.of_pairs([(label, 1)]),
    }),
    users: List.filled_by(label_count, label => Set<Size>.of([label])),
  }
}

// A cell's changes have to add up to zero. That ties down one free label, unless earlier cells
// imply it.
fn Elimination.observe(edit self, labels: [Size]) {
  total = sum_of(@changes, labels)
  @work += labels.sum(label => @changes[label].terms.size)
  (tied, weight) = total.cheapest_term(@users) else return
  @tied_count += 1
  scale = prime - inverse(weight)
  for user in replace(edit @users[tied], Set()) {
    factor = @changes[user].terms.get(tied) else continue
    @changes[user].add(total, times(factor, scale))
    @work += total.terms.size
    for free, _ in total.terms {
      if free != tied { @users[free].add(user) }
    }
  }
}

// Whether the observed cells leave only one possible sum for these labels' effects.
pub fn Slack.determines(self, labels: [Size]) -> Bool { sum_of(@changes, labels).terms.is_empty() }

// Orders the cells so that each brings in as few new labels as it can. Any order gives the same
// answers, but this one leaves few labels free at a time, which keeps the combinations short.
fn elimination_order(layout: Layout) -> List<Size> {
  var is_seen = List.filled(layout.label_count(), false)
  var new_labels = List.filled(layout.cells.size, Int(layout.axis_count))

  // A cell is queued again whenever its count of new labels falls, which outdates its last entry.
  // So it's in each queue at most once.
  var queues = List.filled(layout.axis_count + 1, Deque<Size>()), order = List<Size>()
  for cell in 0..layout.cells.size { queues[layout.axis_count].push_back(cell) }
  for _ in 0..queues.size * layout.cells.size {
    count = queues.find_where(queue => not queue.is_empty()) else break
    cell = queues[count].pop_front() else panic("the queue isn't empty")
    if new_labels[cell] != count { continue }
    order.push(cell)
    for label in layout.cells[cell] {
      if replace(edit is_seen[label], true) { continue }
      for other in layout.cells_of[label] {
        if other == cell { continue }
        new_labels[other] -= 1
        queues[new_labels[other]].push_back(other)
      }
    }
  }

  order
}

fn sum_of(changes: [Combination], labels: [Size]) -> Combination {
  var total = Combination {}
  for label in labels { total.add(changes[label], 1) }
  total
}

fn Combination.add(edit self, other: Combination, factor: Residue) {
  for label, weight in other.terms {
    sum = ((@terms.get(label) else 0) + times(weight, factor)) % prime
    if sum == 0 { _ = @terms.swap_remove(label) } else { @terms[label] = sum }
  }
}

// The term whose label is the least work to eliminate.
fn Combination.cheapest_term(self, users: [Set<Size>]) -> (Size, Residue)? {
  @terms.map((label, weight) => (label, weight)).min_by(term => users[term.0].size)
}

fn times(a: Residue, b: Residue) -> Residue { Int(i128(a) * b % prime) }

// By Fermat's little theorem, this is the number to the power of prime - 2.
fn inverse(number: Residue) -> Residue {
  var product: Residue = 1, square = number
  for bit in 0..61 {
    if ((prime - 2) >> bit) & 1 == 1 { product = times(product, square) }
    square = times(square, square)
  }

  product
}
