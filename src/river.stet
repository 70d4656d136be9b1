// The river's branches, checked and put in the order that water passes through them.
import ./basin { Junction, Problem }

part proofs/river

// A junction's place is its index. Each comes right after all the junctions that drain through it.
pub type River {
  pub readonly junctions: List<Junction>,
  pub readonly next: List<Size?>,  // The place that each one flows to.
  pub readonly tributaries: List<List<Size>>,  // The places that flow straight to each one.
  first_above: List<Size>,  // Where the run of places that drain through each one starts.
  places: Map<Text, Size>,
}
  where next.size == junctions.size,
    every place, below in next {
      if below is some(to) { place < to < next.size }
    }
  claim has_runs(@next, @first_above)
  claim is_index_of(@places, @junctions)

// Whether a river has just these junctions, under names of their own, and each flows where it says.
pub spec fn is_river_of(river: River, given: [Junction]) -> Bool {
  opaque

  (every junction in given { river.junctions.has(junction) })
    and has_distinct_names(river.junctions)
    and every place, junction in river.junctions {
      given.has(junction)
        and if river.next[place] is some(below) {
          junction.flows_to == river.junctions[below].name
        } else {
          junction.flows_to is none
        }
    }
}

pub spec fn is_named(river: River, place: Int, name: Str) -> Bool {
  0 <= place < river.junctions.size and river.junctions[place].name == name
}

spec fn has_distinct_names(junctions: [Junction]) -> Bool {
  every later, junction in junctions {
    every earlier in 0..later { junctions[earlier].name != junction.name }
  }
}

// Whether water at `from` comes to `to`, which may be the same place.
pub spec fn flows_down(next: [Size?], from: Int, to: Int) -> Bool {
  decreases next.size - from

  if not 0 <= from < next.size { return false }
  from == to or (next[from] is some(below) and below > from and flows_down(next, below, to))
}

pub proof fn flows_on(next: [Size?], from: Int, through: Int, to: Int) {
  require flows_down(next, from, through), flows_down(next, through, to)
  decreases next.size - from

  claim flows_down(next, from, to)

  if from != through and next[from] is some(below) { flows_on(next, below, through, to) }
}

pub fn River.new(given: [Junction]) -> River {
  claim if succeeds { is_river_of(result, given) }

  walk = walk_upstream(given)
  last = walk.size - 1
  junctions = List.filled_by(walk.size, place => given[walk[last - place].index])
  next = List<Size?>.filled_by(walk.size, place => {
    if walk[last - place].below is some(step) { last - step } else { none }
  })

  var tributaries = List.filled(junctions.size, List<Size>())
  for place, below in next {
    if below is some(to) { tributaries[to].push(place) }
  }

  first_above = starts_of_runs(next)
  places = places_by_name(junctions)
  River { junctions, next, tributaries, first_above, places }
}

pub fn River.place_of(self, name: Str) -> Size {
  claim if succeeds {
    is_named(self, result, name)
      and every place in 0..@junctions.size { is_named(self, place, name) == (place == result) }
  }

  @places.get(name) else fail Problem.unknown_junction(name)
}

// Whether `to` is the same place as `from`, or downstream of it.
pub fn River.leads(self, from: Size, to: Size) -> Bool {
  claim result == flows_down(@next, from, to)

  proof if to < @next.size { run_drains_through(@next, @first_above, from, to) }
  @first_above[to] <= from <= to
}

fn starts_of_runs(next: [Size?]) -> List<Size> {
  proved require keeps_branches_together(next)
  claim has_runs(next, result)

  var first_above = List<Size>.filled_by(next.size, place => place)
  for place, below in next {
    // No run holds a place that drains elsewhere.
    invariant every to, first in first_above { first <= to and stays_above(next, first, to) }

    // Each run holds those of the tributaries so far.
    invariant every from in 0..place {
      if next[from] is some(to) { first_above[to] <= first_above[from] }
    }

    if below is some(to) { first_above[to] = min(first_above[to], first_above[place]) }
  }

  first_above
}

fn places_by_name(junctions: [Junction]) -> Map<Text, Size> {
  claim if succeeds { is_index_of(result, junctions) }

  var places = Map<Text, Size>()
  for place, junction in junctions {
    invariant every at in 0..place { places.get(junctions[at].name) == at }

    if places.has(junction.name) { fail Problem.repeated_junction(junction.name) }
    places[junction.name] = place
  }

  places
}

// A junction's index, and the step of the walk that came to the junction that it flows to.
data Visit { index: Size, below: Size? }

// Walks up from the outlets, depth first so that each branch stays together.
fn walk_upstream(junctions: [Junction]) -> List<Visit> {
  claim if succeeds {
    every step, visit in result {
      can_follow(result, step, visit) and is_linked(junctions, result, visit)
    }
  }

  claim if succeeds {
    every index in 0..junctions.size {
      any visit in result { visit.index == index }
    }
  }

  indexes = places_by_name(junctions)
  var tributaries = List.filled(junctions.size, List<Size>()), pending = List<Visit>()
  for index, junction in junctions {
    invariant every visit in pending { visit.below is none and is_linked(junctions, [], visit) }
    invariant lists_tributaries(junctions, tributaries)

    if junction.flows_to is some(name) {
      below = indexes.get(name) else fail Problem.unknown_junction(name)
      tributaries[below].push(index)
    } else {
      if junction.loss_percent > 0 { fail Problem.loss_at_outlet(junction.name) }
      pending.push(Visit { index, below: none })
    }
  }

  var walk = List<Visit>(), is_reached = List.filled(junctions.size, false)
  while pending.pop() is some(visit) {
    invariant every step, made in walk { can_follow(walk, step, made) }
    invariant every waiting in pending { can_follow(walk, walk.size, waiting) }
    invariant is_stacked(pending)
    invariant every made in walk { is_linked(junctions, walk, made) }
    invariant every waiting in pending { is_linked(junctions, walk, waiting) }
    invariant every index, was_reached in is_reached {
      if was_reached {
        any made in walk { made.index == index }
      }
    }

    pending.append(tributaries[visit.index].map(index => Visit { index, below: walk.size }))
    walk.push(visit)
    is_reached[visit.index] = true
  }

  if is_reached.find(false) is some(index) { fail Problem.no_outlet(junctions[index].name) }
  walk
}
