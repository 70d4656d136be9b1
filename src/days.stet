// The steps of a day's work, from a district to its final permits.
import ./circles { force_open_all, is_frugal }
import ./district { District }
import ./rehearings { rehear, rehearing_order, update_trickles }
import ./trickles { Day, Trickle, has_true_trickles, is_final, settle_without }

// Works out everyone's permit, and what each shut right would have had. These are the steps, each
// with the rule that it serves. Without minimum draws, only the first has anything to do.
//
// 1. `settle` serves the demands in order of priority, so that nobody goes short for a junior.
// 2. `shut_trickles` shuts the rights that get too little, so that every permit is 0 or enough. It
//    goes back to step 1 after each, so that leaving the shut rights out changes no other permit.
//    If a ditch was shut in vain, `open_as_lifeline` opens it, so that a right gives way to a ditch
//    that it lives on.
// 3. `rehear` hears the shut rights again, so that each one's figure is today's. Only a trickle
//    stays shut: `open_if_enough` and `open_if_dry` open the others, and go back to step 1.
// 4. `force_open_all` opens any right whose minimum would still cost nobody anything, so that none
//    is shut for nothing. It's rarely needed, and it doesn't start afresh.
// 5. If step 4 opened any, steps 1 to 4 are tried without the rights that are now shut, so that
//    leaving them out changes as little as it can. Their figures are then worked out again.
pub fn settle_day(district: District) -> Day {
  claim is_final(district, result) and is_frugal(district, result)

  var day = settle_and_rehear(district, List.filled(district.demands.size, none))
  if not force_open_all(district, edit day) { return day }

  // The basin without the shut rights usually comes to just such a day, and then that's the one.
  var without = settle_and_rehear(district, day.trickles)
  _ = force_open_all(district, edit without)
  if without.shut_flags() == day.shut_flags() { day = without }
  _ = update_trickles(district, edit day, rehearing_order(district, day.trickles))
  day
}

// Steps 1 to 3. The rights that are on record to begin with are left out, and aren't heard again.
fn settle_and_rehear(district: District, left_out: [Frozen<Trickle>?]) -> Day {
  proved require has_true_trickles(district, left_out)
  claim is_final(district, result)

  var day = settle_without(district, left_out, :hasty)
  rehear(district, edit day, left_out)
  day
}
