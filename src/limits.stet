// The floor and the ceiling that a report's figures are kept between.

import ./model { Expected, Outlook }
import ./range { Range }
import ./value { Value }

pub type LimitError = floor_not_finite | ceiling_not_finite | floor_above_ceiling

LimitError is Shown {
  fn text(self) -> LogLine {
    match self {
      :floor_not_finite => "the floor isn't a finite number"
      :ceiling_not_finite => "the ceiling isn't a finite number"
      :floor_above_ceiling => "the floor is above the ceiling"
    }
  }
}

pub type Limits<N: Value> { pub readonly floor: N?, pub readonly ceiling: N? }
  claim not (@floor is some(low) and @ceiling is some(high) and high.is_below(low))

pub spec fn Limits.are_absent(self) -> Bool { @floor is none and @ceiling is none }

// Whether a figure is beyond neither limit.
pub spec fn Limits.allow(self, figure: N) -> Bool {
  not (@floor is some(floor) and figure.is_below(floor))
    and not (@ceiling is some(ceiling) and ceiling.is_below(figure))
}

// Whether the expected value and the ends are all allowed. An open end reaches beyond any limit.
pub spec fn Limits.contain(self, expected: Expected<N>, range: Range<N>?) -> Bool {
  (if expected is :value(figure) { @allow(figure) })
    and if range is some(ends) {
      (if ends.low is some(low) { @allow(low) } else { @floor is none })
        and if ends.high is some(high) { @allow(high) } else { @ceiling is none }
    }
}

pub fn Limits.new(floor: N?, ceiling: N?) -> Limits<N> fails LimitError {
  if floor is some(low) and not low.to_float().is_finite() { fail :floor_not_finite }
  if ceiling is some(high) and not high.to_float().is_finite() { fail :ceiling_not_finite }
  if floor is some(low) and ceiling is some(high) and high.is_below(low) {
    fail :floor_above_ceiling
  }

  Limits { floor, ceiling }
}

// Moves a figure that's beyond a limit to that limit.
pub fn Limits.clamp(self, figure: N) -> N {
  claim @allow(result)
  claim if @allow(figure) { identical(result, figure) }

  if @floor is some(floor) and figure.is_below(floor) { return floor }
  if @ceiling is some(ceiling) and ceiling.is_below(figure) { return ceiling }
  figure
}

// Moves the expected value and the ends of the range, whether they're a hole's or a cell's.
pub fn Limits.clamp_outlook(self, outlook: Outlook<N>) -> Outlook<N> {
  claim @contain(result.expected, result.range)
  claim if @are_absent() { identical(result, outlook) }

  Outlook {
    expected: if outlook.expected is :value(figure) {
      :value(@clamp(figure))
    } else {
      outlook.expected
    },
    range: outlook.range.map(range => @clamp_ends(range)),
  }
}

// An open end becomes the limit on its side, if there's one.
fn Limits.clamp_ends(self, range: Range<N>) -> Range<N> {
  Range {
    low: range.low.map(end => @clamp(end)) else @floor,
    high: range.high.map(end => @clamp(end)) else @ceiling,
  }
}
