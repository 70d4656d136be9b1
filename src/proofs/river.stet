// Why the walk keeps the river's shape, and lets `leads` answer by comparing places.
part of river

spec fn is_index_of(places: Map<Text, Size>, junctions: [Junction]) -> Bool {
  opaque

  has_distinct_names(junctions)
    and every name, place in places { place < junctions.size and junctions[place].name == name }
}

spec fn lists_tributaries(junctions: [Junction], tributaries: [List<Size>]) -> Bool {
  tributaries.size == junctions.size and every below, indexes in tributaries {
    every index in indexes {
      index < junctions.size and junctions[index].flows_to == junctions[below].name
    }
  }
}

// Whether a visit's junction flows to the one at the step that it names.
spec fn is_linked(junctions: [Junction], walk: [Visit], visit: Visit) -> Bool {
  visit.index < junctions.size
    and if visit.below is some(step) {
      step < walk.size
        and walk[step].index < junctions.size
        and junctions[visit.index].flows_to == junctions[walk[step].index].name
    } else {
      junctions[visit.index].flows_to is none
    }
}

// An outlet counts as flowing to a step before the first.
spec fn step_below(visit: Visit) -> Int {
  if visit.below is some(step) { step } else { -1 }
}

// Whether a visit can come after this many steps: the walk has been to the junction that it flows
// to, and has stayed above that one ever since.
spec fn can_follow(walk: [Visit], count: Int, visit: Visit) -> Bool {
  step_below(visit) < count <= walk.size
    and (visit.below is none
      or every step in step_below(visit) + 1..count { step_below(walk[step]) >= step_below(visit) })
}

spec fn is_stacked(pending: [Visit]) -> Bool {
  every later in 0..pending.size {
    every earlier in 0..later { step_below(pending[earlier]) <= step_below(pending[later]) }
  }
}

// Whether each place from `first` up to `to` flows on, and no farther than `to`.
spec fn stays_above(next: [Size?], first: Int, to: Int) -> Bool {
  0 <= first
    and to < next.size
    and every place in first..to { next[place] is some(below) and place < below <= to }
}

spec fn keeps_branches_together(next: [Size?]) -> Bool {
  every place, below in next {
    if below is some(to) { place < to and stays_above(next, place, to) }
  }
}

// Whether the run that ends at each place stays above it, and holds the runs of its tributaries.
spec fn has_runs(next: [Size?], first_above: [Size]) -> Bool {
  opaque

  first_above.size == next.size and every place, first in first_above {
    first <= place
      and stays_above(next, first, place)
      and if next[place] is some(below) {
        place < below < next.size and first_above[below] <= first
      }
  }
}

proof fn run_drains_through(next: [Size?], first_above: [Size], from: Int, to: Int) {
  require has_runs(next, first_above), 0 <= from, 0 <= to < next.size
  decreases next.size - from

  claim flows_down(next, from, to) == (first_above[to] <= from <= to)
  claim if flows_down(next, from, to) { first_above[to] <= first_above[from] }

  if from < next.size and next[from] is some(below) {
    run_drains_through(next, first_above, below, to)
  }
}
