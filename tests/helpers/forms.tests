// A table of whole gains in each form that the advice has to treat alike.

import random { Rng }
import ../../oddities { Scale, Table, report }
import ../../src/value { Value }
import ./answers { odd_places }
import ./tables { Place, as_floats, as_losses, place_of }

pub type Form = whole | floats | whole_losses | float_losses

pub fn any_form(edit rng: Rng) -> Form { Form.all[rng.below(Form.all.size)] }

// What a report says, with the signs of losses flipped back, and expected values rounded.
pub data Summary { scale: Scale?, odd: List<Place>, expected: Map<Place, Int> }

pub fn summary(table: Table<Int>, form: Form) -> Summary {
  match form {
    :whole => summarize(table, 1)
    :floats => summarize(as_floats(table), 1)
    :whole_losses => summarize(as_losses(table), -1)
    :float_losses => summarize(as_floats(as_losses(table)), -1)
  }
}

fn summarize<N: Value>(table: Table<N>, sign: Int) -> Summary {
  found = report(table)
  outlooks = found.cells().map(cell => (cell.labels, cell.expected))
    + found.holes().map(hole => (hole.labels, hole.expected))
  Summary {
    scale: found.scale.map(scale => if sign < 0 { mirror_of(scale) } else { scale }),
    odd: odd_places(found),
    expected: Map.of_pairs(outlooks.filter_map(((labels, expected)) => {
      :value(figure) = expected else return none
      (place_of(labels), sign * (try figure.to_float().round().to_int()))
    })),
  }
}

fn mirror_of(scale: Scale) -> Scale {
  Scale.all.first_where(other => other.power == scale.power and other != scale)
    else panic("each power has two scales")
}
