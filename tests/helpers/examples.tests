// The worked tables that several files of tests use.

import ../../oddities { Table }
import ./tables { Place, filled, grid, of_products, with_holes }

fn sales_with(third_in_april: Int, fourth_in_february: Int) -> Table<Int> {
  with_holes<Int>([
    [402, 447, 606, 795, 1010, 1190],
    [99, 111, 1520, 198, 251, 303],
    [203, 218, 297, third_in_april, 497, 598],
    [805, fourth_in_february, 1195, 1610, none, 2390],
    [50, 56, 74, 101, 124, 151],
  ])
}

pub fn sales() -> Table<Int> { sales_with(404, 884) }
pub fn sales_with_bad_tills() -> Table<Int> { sales_with(0, -884) }

// The columns of several tables of products.
pub const months: List<Int> = [1, 2, 3, 5, 8]

pub fn counts_with_a_zero() -> Table<Int> { of_products([[1, 10, 50, 200], months], [([0, 0], 0)]) }

// A ledger records costs as negative.
pub const costs: List<Int> = [-10, -20, -50, -200]

pub fn losses() -> Table<Int> { of_products([costs, months], [([3, 4], none)]) }

pub fn losses_with_a_gain() -> Table<Int> {
  of_products([costs, months], [([0, 0], 10), ([3, 4], none)])
}

// Effects that are far apart, so that their products are nothing like their sums.
pub const rows: List<Int> = [2, 3, 5, 8, 13]
pub const columns: List<Int> = [10, 20, 30, 50, 90]

pub fn blocks_and_zeros() -> Table<Int> {
  with_holes<Int>([
    [10, 20, 0, none],
    [30, 60, none, none],
    [none, none, 5, 10],
    [none, none, 20, 40],
    [0, 0, none, 0],
  ])
}

pub fn sums() -> Table<Int> {
  with_holes<Int>([[10, 12, 17, 15], [20, 22, 270, 25], [30, 32, 37, 35], [40, 42, 47, none]])
}

pub fn squares() -> Table<Int> { with_holes<Int>([[none, 1, 16], [4, 25, 64], [25, 64, 121]]) }

pub fn pass_rates() -> Table<Int> {
  with_holes<Int>([
    [62, 70, 75, 81],
    [71, 77, 85, 88],
    [80, 88, 92, 100],
    [84, 93, 97, 100],
    [88, 95, 99, none],
  ])
}

pub fn faults() -> Table<Int> {
  with_holes<Int>([
    [0, 3, 6, 11],
    [2, 4, 9, 12],
    [5, 9, 11, 60],
    [10, 12, 17, 21],
    [none, 1, 4, 10],
  ])
}

pub fn small_sums() -> Table<Int> { with_holes<Int>([[none, 1, 4], [3, 6, 9], [10, 13, 16]]) }

pub fn shares() -> Table<F64> {
  with_holes<F64>([
    [10.0, 20.0, 30.0, 40.0],
    [20.0, 40.0, 60.0, 80.0],
    [15.0, 30.0, 45.0, 60.0],
    [50.0, 100.0, none, none],
  ])
}

pub fn far_apart() -> Table<Int> {
  with_holes<Int>([[1, 10_000_000_000], [10_000_000_000, none]])
}

// Products, rounded to whole numbers.
pub fn counts() -> List<List<Int>> {
  [
    [3, 4, 6, 7, 10],
    [17, 22, 28, 37, 50],
    [86, 109, 141, 182, 250],
    [432, 548, 704, 911, 1252],
    [958, 1217, 1562, 2022, 2778],
  ]
}

// Sales by branch and month that add up, and others that multiply.
pub fn sum_of(place: [Int]) -> Int { 100 * (place[0] + 1) + 10 * (place[1] + 1) }

pub fn product_of(place: [Int]) -> Int { (place[0] + 1) * (place[1] + 1) }

// Three branches closed after May, and three opened in April.
pub fn three_close_and_three_open() -> List<Place> {
  grid([6, 8]).filter(place => if place[0] < 3 { place[1] < 5 } else { place[1] >= 3 })
}

// Seven of twelve branches opened in October.
pub fn late_openings(error: Int) -> Table<Int> {
  places = grid([12, 12]).filter(place => place[0] < 5 or place[1] >= 9)
  filled(places, place => sum_of(place) + if place == [1, 2] { error } else { 0 })
}

// The axes are the branch, the month, the manager and the town. The last two follow from the first.
pub fn quarter_of_sales() -> List<Place> {
  grid([10, 3]).map(place => place + [place[0], place[0]])
}
