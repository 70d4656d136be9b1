// What must never happen to someone who is cut, however the reasons are defined.
import ./district { District }
import ./reasons {
  brings_at_cost, draws_above, is_carried_past_for, is_left_for, one_more, shut_as_far_as,
}
import ./rulings { Refusal, is_justified }
import ./supplies {
  can_be_met, diverts_above, goes_short, no_less_supply, returns_above, same_supply, supply_under,
  takes_the_same,
}

// Nobody is told to leave water that isn't at their headgate, or that couldn't get to the senior.
pub proof fn left_water_reaches_senior(district: District, permits: [Int], rank: Int, senior: Int) {
  require can_be_met(district, permits), 0 <= rank < permits.size
  require is_left_for(district, one_more(permits, rank), rank, senior)

  spec asked = one_more(permits, rank)
  claim not goes_short(district, asked, rank)
  claim diverts_above(district, rank, district.demands[senior].place)
  claim supply_under(district, asked, senior) < supply_under(district, permits, senior)

  if takes_the_same(district, asked, permits, district.demands[senior].place) {
    same_supply(district, asked, permits, senior)
  }
}

// Water is only carried past someone if a junior upstream does return water above the senior.
pub proof fn carried_water_reaches_senior(
  district: District,
  asked: [Int],
  rank: Int,
  senior: Int,
) {
  require asked.size == district.demands.size, rank < asked.size
  require is_carried_past_for(district, asked, rank, senior)

  spec place = district.demands[senior].place
  spec has_ditch = any junior in rank + 1..asked.size {
    draws_above(district, asked, junior, rank) and returns_above(district, junior, place)
  }

  claim has_ditch

  prove every junior in rank + 1..asked.size {
    if brings_at_cost(district, asked, rank, junior, senior) { has_ditch }
  } by {
    no_less_supply(district, asked, asked.with_item_at(junior, 0), senior)
    no_less_supply(district, asked, shut_as_far_as(district, asked, rank, junior), senior)
  }
}

// A minimum flow is only refused when it has all the water that passes its junction.
pub proof fn short_minimum_has_all_there_is(
  district: District,
  permits: [Int],
  rank: Int,
  refusal: Refusal,
) {
  require can_be_met(district, permits), is_justified(district, permits, rank, refusal)
  require 0 <= rank < permits.size, not district.demands[rank].diverts()

  claim supply_under(district, permits, rank) == permits[rank]

  same_supply(district, permits, one_more(permits, rank), rank)
  if refusal is :left_for(senior) and is_left_for(district, one_more(permits, rank), rank, senior) {
    left_water_reaches_senior(district, permits, rank, senior)
  }
}

// Nobody is held back for a peer that couldn't receive the water. If the unit is at the headgate,
// then whoever would go without it is at that junction or downstream, and would really have less.
pub proof fn shared_water_reaches_peer(district: District, permits: [Int], rank: Int, short: Int) {
  require can_be_met(district, permits), 0 <= rank < permits.size, short != rank
  require goes_short(district, one_more(permits, rank), short)

  spec asked = one_more(permits, rank)
  claim diverts_above(district, rank, district.demands[short].place)
  claim supply_under(district, asked, short) < supply_under(district, permits, short)

  if takes_the_same(district, asked, permits, district.demands[short].place) {
    same_supply(district, asked, permits, short)
  }
}
