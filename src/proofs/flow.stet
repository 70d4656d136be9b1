// How each junction's totals change as `route` fills in one more figure.
part of flow

proof fn one_more_headgate(district: District, taken: [Int], rank: Int, amount: Int) {
  require taken.size == district.demands.size, 0 <= rank < taken.size, taken[rank] == 0

  spec after = taken.with_item_at(rank, amount)
  spec demands = district.demands
  claim every place: Int {
    returned_at(district, after, place)
      == returned_at(district, taken, place) + return_flow(demands[rank], amount, place)
  } by {
    sum_differs_at(
      range_list(0, taken.size),
      rank,
      r => return_flow(demands[r], after[r], place),
      r => return_flow(demands[r], taken[r], place),
    )
  }

  claim every place: Int {
    diverted_at(district, after, place)
      == diverted_at(district, taken, place) + diversion(demands[rank], amount, place)
  }
}

proof fn one_more_reach(district: District, passed: [Int], above: Int, amount: Int) {
  require passed.size == district.river.next.size, 0 <= above < passed.size, passed[above] == 0

  spec after = passed.with_item_at(above, amount)
  spec next = district.river.next
  claim every place: Int {
    arriving_at(district, after, place)
      == arriving_at(district, passed, place) + arrival(next[above], amount, place)
  } by {
    sum_differs_at(
      range_list(0, passed.size),
      above,
      p => arrival(next[p], after[p], place),
      p => arrival(next[p], passed[p], place),
    )
  }
}
