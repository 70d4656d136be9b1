// The river's branches, checked and put in the order that water passes through them.
import ./basin { Junction, Problem }

// A junction's place is its index. Each comes right after all the junctions that drain through it.
pub type River {
  pub readonly junctions: List<Junction>,
  pub readonly next: List<Size?>,  // The place that each one flows to.
  pub readonly tributaries: List<List<Size>>,  // The places that flow straight to each one.
  first_above: List<Size>,  // Where the run of places that drain through each one starts.
  places: Map<Text, Size>,
}
  where next.size == junctions.size,
    every place, below in next {
      if below is some(to) { place < to < next.size }
    }

pub fn River.new(given: [Junction]) -> River {
  junctions = headwaters_first(given)
  places = places_by_name(junctions)
  var next = List<Size?>(), first_above = List<Size>.filled_by(junctions.size, place => place)
  var tributaries = List.filled(junctions.size, List<Size>())
  for place, junction in junctions {
    below = junction.flows_to.map(name => places[name])
    if below is some(to) {
      tributaries[to].push(place)
      first_above[to] = min(first_above[to], first_above[place])
    }

    next.push(below)
  }

  River { junctions, next, tributaries, first_above, places }
}

pub fn River.place_of(self, name: Str) -> Size {
  @places.get(name) else fail Problem.unknown_junction(name)
}

// Whether `to` is the same place as `from`, or downstream of it.
pub fn River.leads(self, from: Size, to: Size) -> Bool { @first_above[to] <= from <= to }

fn places_by_name(junctions: [Junction]) -> Map<Text, Size> {
  var places = Map<Text, Size>()
  for place, junction in junctions {
    if places.has(junction.name) { fail Problem.repeated_junction(junction.name) }
    places[junction.name] = place
  }

  places
}

// Walks up from the outlets, depth first so that each branch stays together, and reverses the walk.
fn headwaters_first(junctions: [Junction]) -> List<Junction> {
  indexes = places_by_name(junctions)
  var tributaries = List.filled(junctions.size, List<Size>()), pending = List<Size>()
  for index, junction in junctions {
    if junction.flows_to is some(name) {
      below = indexes.get(name) else fail Problem.unknown_junction(name)
      tributaries[below].push(index)
    } else {
      if junction.loss_percent > 0 { fail Problem.loss_at_outlet(junction.name) }
      pending.push(index)
    }
  }

  var walk = List<Junction>(), is_reached = List.filled(junctions.size, false)
  while pending.pop() is some(index) {
    walk.push(junctions[index])
    is_reached[index] = true
    pending.extend(tributaries[index])
  }

  if is_reached.find(false) is some(index) { fail Problem.no_outlet(junctions[index].name) }
  walk.reversed()
}
