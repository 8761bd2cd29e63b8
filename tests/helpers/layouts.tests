// Draws the places of a table's cells, with no holes or with holes of every shape.

import random { Rng }
import ./draws { FewAxes, longest_side }
import ./tables { Place, grid }

// Up to six axes, each of whose labels has at least this many cells. The cells come in any order.
pub fn full_layout(edit rng: Rng, least_cells: Int) -> List<Place> {
  loop {
    axis_count = rng.between(2, 6)
    sides = List.filled_by(axis_count, _ => rng.between(1, if axis_count <= 3 { 6 } else { 3 }))
    var places = grid(sides)
    rng.shuffle(edit places)
    if sides.all(side => places.size / side >= least_cells) { return places }
  }
}

fn has_holes(places: [Place]) -> Bool {
  first = places.first() else return false
  var size = 1
  for axis in 0..first.size { size *= Set.of(places.map(place => place[axis])).size }
  size > places.size
}

type Shape = scattered | bare | spans | band | nested | latin

// Any shape of holes, including ones with separate blocks, and holes that aren't determined.
pub fn any_layout(edit rng: Rng, axis_count: FewAxes) -> List<Place> {
  loop {
    sides =
      List.filled_by(axis_count, axis => rng.between(2, if axis < 2 { longest_side } else { 3 }))
    all = grid(sides)
    (density, width) = (rng.float(), rng.between(2, 5))
    spans = List.filled_by(sides[0], _ => [rng.below(sides[1]), rng.below(sides[1])].sorted())
    last = axis_count - 1
    places = match Shape.all[rng.below(Shape.all.size)] {
      :scattered => all.filter(_ => rng.chance(density))
      :bare => rng.sample(all, min(all.size, sides.sum() + rng.between(-3, 3)))
      :spans => all.filter(place => spans[place[0]][0] <= place[1] <= spans[place[0]][1])
      :band => all.filter(place => 0 <= place[1] - place[0] < width)
      :nested => all.filter(place => place[last] == place[0] % sides[last] and rng.chance(0.8))
      :latin => all.filter(place => place[last] == (place[0] + place[1]) % sides[last])
    }

    if has_holes(places) { return places }
  }
}

// Some branches close and others open. Every label has three cells or more, and so has the overlap.
pub fn handover(edit rng: Rng, axis_count: FewAxes) -> List<Place> {
  (branches, months) = (rng.between(6, longest_side), rng.between(5, longest_side))
  closing = rng.between(3, branches - 3)
  opens = rng.between(1, months - 3)
  closes = rng.between(max(opens, 2), months - 1)
  grid([branches, months] + List.filled(axis_count - 2, 2))
    .filter(place => if place[0] < closing { place[1] <= closes } else { place[1] >= opens })
}

// Adds axes that follow from the first ones, as a region does from a branch.
pub fn with_derived_axes(edit rng: Rng, places: [Place]) -> List<Place> {
  derived = List.filled_by(rng.between(1, 3), _ => (rng.below(places[0].size), rng.between(1, 3)))
  places.map(place => place + derived.map(((axis, width)) => place[axis] / width))
}
