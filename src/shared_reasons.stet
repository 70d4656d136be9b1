// What a cut means for a right that shares. As in `reasons`, `asked` is the permits with one more
// unit for the right of this `rank`. Here its peers are served first. None of this is run.
import ./district { District }
import ./giving_way { gives_way }
import ./reasons { draws_above, is_left_for, one_more }
import ./supplies { goes_short }

// Whether two demands are on one shared date, or are the same.
pub spec fn is_peer(district: District, other: Int, rank: Int) -> Bool {
  0 <= rank < district.peers.size
    and district.peers[rank].first <= other <= district.peers[rank].last
}

pub spec fn is_older(district: District, other: Int, rank: Int) -> Bool {
  0 <= other < rank and not is_peer(district, other, rank)
}

// Whether the unit doesn't arrive, because the right's junction can't serve it and its peers there.
pub spec fn runs_dry(district: District, asked: [Int], rank: Int) -> Bool {
  0 <= rank < district.demands.size and any other, demand in district.demands {
    is_peer(district, other, rank)
      and demand.diverts_at(district.demands[rank].place)
      and goes_short(district, asked, other)
  }
}

pub spec fn serves_whole_date(district: District, permits: [Int], rank: Int) -> Bool {
  0 <= rank < district.peers.size
    and every other in 0..=district.peers[rank].last { not goes_short(district, permits, other) }
}

// How many units of a right of `theirs` are owed before the next unit of one that has `permit` out
// of `ours`. Those are the ones that it would get while its share was smaller, or was equal if it
// wins ties.
pub spec fn owed_first(theirs: Int, permit: Int, ours: Int, wins_ties: Bool) -> Int {
  claim if 0 <= permit < ours {
    every held in 0..theirs {
      (held < result)
        == (held * ours < permit * theirs or (held * ours == permit * theirs and wins_ties))
    }
  }

  if ours <= 0 or theirs <= 0 or permit < 0 { return 0 }
  if wins_ties { permit * theirs / ours + 1 } else { (permit * theirs + ours - 1) / ours }
}

// Shuts off every unit that's owed after the one that's asked for.
pub spec fn later_units_shut(district: District, asked: [Int], rank: Int) -> [Int] {
  range_list(0, asked.size).map(other => units_kept(district, asked, other, rank))
}

pub spec fn units_kept(district: District, asked: [Int], other: Int, rank: Int) -> Int {
  demands = district.demands
  if not (0 <= other < asked.size and 0 <= rank < asked.size and asked.size == demands.size) {
    return 0
  }

  if other == rank or is_older(district, other, rank) { return asked[other] }
  if not is_peer(district, other, rank) { return 0 }
  min(
    asked[other],
    owed_first(demands[other].amount, asked[rank] - 1, demands[rank].amount, other < rank),
  )
}

// With all of those shut off, the unit still wouldn't arrive, or one that's owed earlier would be
// lost.
pub spec fn is_not_for_larger_shares(district: District, asked: [Int], rank: Int) -> Bool {
  not serves_whole_date(district, later_units_shut(district, asked, rank), rank)
}

// The same of a right's next unit, today or once the ditches that it gives way to are shut.
pub spec fn has_its_share(district: District, permits: [Int], rank: Int) -> Bool {
  is_not_for_larger_shares(district, one_more(permits, rank), rank) or any shut: List<Int> {
    gives_way(district, permits, rank, shut) and is_not_for_larger_shares(district, shut, rank)
  }
}

// The unit is at the headgate, but this is the oldest who would go without it.
pub spec fn is_left_for_older(district: District, asked: [Int], rank: Int, senior: Int) -> Bool {
  is_older(district, senior, rank)
    and not runs_dry(district, asked, rank)
    and is_left_for(district, asked, rank, senior)
}

pub spec fn is_taken_by_older(district: District, asked: [Int], rank: Int, senior: Int) -> Bool {
  is_older(district, senior, rank) and holds_back(district, asked, rank, senior)
}

pub spec fn is_carried_past_for_older(
  district: District,
  asked: [Int],
  rank: Int,
  senior: Int,
) -> Bool {
  is_older(district, senior, rank) and needs_ditch(district, asked, rank, senior)
}

// This is another right of the date, and it's drawing water. Its shutdown alone would free the
// unit, or it would go without the unit, or it keeps the unit from arriving.
pub spec fn is_shared_with(district: District, asked: [Int], rank: Int, peer: Int) -> Bool {
  is_peer(district, peer, rank)
    and peer != rank
    and 0 <= peer < asked.size
    and asked[peer] > 0
    and not serves_whole_date(district, asked, rank)
    and (serves_whole_date(district, asked.with_item_at(peer, 0), rank)
      or (not runs_dry(district, asked, rank) and goes_short(district, asked, peer))
      or holds_back(district, asked, rank, peer)
      or needs_ditch(district, asked, rank, peer))
}

// The unit doesn't arrive, and wouldn't with any one other headgate above it shut, or with all.
pub spec fn has_none_to_share(district: District, asked: [Int], rank: Int) -> Bool {
  runs_dry(district, asked, rank) and stays_dry(district, asked, rank, false)
}

pub spec fn stays_dry(district: District, asked: [Int], rank: Int, spares_peers: Bool) -> Bool {
  runs_dry(district, shut_from(district, asked, rank, 0, spares_peers), rank)
    and every other in 0..asked.size {
      if is_suspect(district, asked, other, rank, spares_peers) {
        runs_dry(district, asked.with_item_at(other, 0), rank)
      }
    }
}

// The unit doesn't arrive, and would once `other` was shut, alone or after those that are younger.
pub spec fn holds_back(district: District, asked: [Int], rank: Int, other: Int) -> Bool {
  runs_dry(district, asked, rank)
    and draws_above(district, asked, other, rank)
    and (not runs_dry(district, asked.with_item_at(other, 0), rank)
      or tips_it(district, asked, rank, other, true)
      or tips_it(district, asked, rank, other, false))
}

// The unit doesn't arrive. A junior's shutdown would bring it in one of those ways, but `short`
// would then go short.
pub spec fn needs_ditch(district: District, asked: [Int], rank: Int, short: Int) -> Bool {
  runs_dry(district, asked, rank) and any junior in rank + 1..asked.size {
    brings_at_cost_of(district, asked, rank, junior, short)
  }
}

pub spec fn brings_at_cost_of(
  district: District,
  asked: [Int],
  rank: Int,
  junior: Int,
  short: Int,
) -> Bool {
  not is_peer(district, junior, rank)
    and draws_above(district, asked, junior, rank)
    and ((not runs_dry(district, asked.with_item_at(junior, 0), rank)
        and goes_short(district, asked.with_item_at(junior, 0), short))
      or (tips_it(district, asked, rank, junior, true)
        and goes_short(district, shut_from(district, asked, rank, junior, true), short))
      or (tips_it(district, asked, rank, junior, false)
        and goes_short(district, shut_from(district, asked, rank, junior, false), short)))
}

// Whether shutting those younger than `other` wouldn't bring the unit, until it's shut as well.
pub spec fn tips_it(
  district: District,
  asked: [Int],
  rank: Int,
  other: Int,
  spares_peers: Bool,
) -> Bool {
  runs_dry(district, shut_from(district, asked, rank, other + 1, spares_peers), rank)
    and not runs_dry(district, shut_from(district, asked, rank, other, spares_peers), rank)
}

// Shuts every suspect, from the youngest as far as `oldest`.
pub spec fn shut_from(
  district: District,
  asked: [Int],
  rank: Int,
  oldest: Int,
  spares_peers: Bool,
) -> [Int] {
  range_list(0, asked.size).map(other => {
    if other >= oldest and is_suspect(district, asked, other, rank, spares_peers) {
      0
    } else {
      asked[other]
    }
  })
}

pub spec fn is_suspect(
  district: District,
  asked: [Int],
  other: Int,
  rank: Int,
  spares_peers: Bool,
) -> Bool {
  draws_above(district, asked, other, rank)
    and not (spares_peers and is_peer(district, other, rank))
}
