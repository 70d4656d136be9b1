// Finds who has the water that doesn't reach a dry headgate, by shutting those above it in turn.
import ./district { District, Peers, is_within_rights }
import ./flow { Flow, is_true }
import ./reasons { all_shut_but, brings_alone, none_brings_alone, shut_as_far_as }
import ./rulings { Ruling, is_true_refusal }
import ./shared_reasons { runs_dry, shut_from, stays_dry }
import ./supplies { goes_short, same_supply }
import ./trials { drawing_above, first_short, with_permit }

// Shuts each headgate above the demand alone, and then all of them in turn, until the unit arrives.
// The search goes on past one that only points to a peer, in case another points to an older right.
pub fn trace_shortage(district: District, asked: Flow, rank: Size, spares_peers: Bool) -> Ruling {
  proved require is_within_rights(district, asked.permits),
    is_true(district, asked),
    rank < district.demands.size,
    lacks_unit(district, asked.permits, rank),
    district.shares(rank)
      or (not spares_peers
        and every senior in 0..rank { not goes_short(district, asked.permits, senior) })
  claim if result is :granted(trial) { is_within_rights(district, trial.permits) }
  claim if result is :refused(refusal) {
    if spares_peers and refusal is :no_water {
      stays_dry(district, asked.permits, rank, spares_peers)
    } else {
      is_true_refusal(district, asked.permits, rank, refusal)
    }
  }

  peers = district.peers[rank]
  suspects =
    drawing_above(district, asked, rank).filter(other => not (spares_peers and peers.has(other)))
  var in_the_way: Size? = none
  for index, other in suspects {
    invariant if in_the_way is some(peer) {
      is_true_refusal(district, asked.permits, rank, :shared_with(peer))
    } else {
      every tried in suspects[..index] {
        lacks_unit(district, asked.permits.with_item_at(tried, 0), rank)
      }
    }

    trial = with_permit(district, asked, other, 0)
    if not arrives(district, trial, rank) { continue }
    prove district.shares(rank) or brings_alone(district, asked.permits, rank, other)
    ruling = after_shutdown(trial, peers, other)
    :refused(:shared_with(peer)) = ruling else return ruling
    in_the_way = peer
  }

  if in_the_way is some(peer) { return :refused(:shared_with(peer)) }

  // Above a heavy loss, it can take several shutdowns to deliver one unit.
  prove district.shares(rank) or none_brings_alone(district, asked.permits, rank, 0)
  var together = copy asked
  for index, other in suspects {
    invariant is_true(district, together) and lacks_unit(district, together.permits, rank)
    invariant every at, permit in together.permits {
      permit == if suspects[..index].has(at) { 0 } else { asked.permits[at] }
    }

    prove together.permits == shut_from(district, asked.permits, rank, other + 1, spares_peers)
    prove spares_peers
      or together.permits == shut_as_far_as(district, asked.permits, rank, other + 1)
    together = with_permit(district, together, other, 0)
    prove together.permits == shut_from(district, asked.permits, rank, other, spares_peers)
    prove spares_peers or together.permits == shut_as_far_as(district, asked.permits, rank, other)
    if arrives(district, together, rank) { return after_shutdown(together, peers, other) }
  }

  prove together.permits == shut_from(district, asked.permits, rank, 0, spares_peers)

  // The headgates that are still open aren't upstream, so shutting them too would change nothing.
  proof if not spares_peers {
    same_supply(district, together.permits, all_shut_but(asked.permits, rank), rank)
  }

  :refused(:no_water)
}

// Whether the unit that's asked for gets to the demand. One that shares is served after its peers.
fn arrives(district: District, flow: Flow, rank: Size) -> Bool {
  claim if is_true(district, flow) { result != lacks_unit(district, flow.permits, rank) }

  if district.shares(rank) { not is_dry(district, flow, rank) } else { not flow.is_short(rank) }
}

spec fn lacks_unit(district: District, asked: [Int], rank: Int) -> Bool {
  if not 0 <= rank < district.demands.size { return false }
  if district.shares(rank) {
    runs_dry(district, asked, rank)
  } else {
    goes_short(district, asked, rank)
  }
}

// Whether a right's junction hasn't enough for it, after its peers there.
pub fn is_dry(district: District, flow: Flow, rank: Size) -> Bool {
  claim if is_true(district, flow) { result == runs_dry(district, flow.permits, rank) }

  peers = district.peers[rank]
  district.headgates[district.demands[rank].place].any(
    other => peers.has(other) and flow.is_short(other)
  )
}

// Rules on a trial in which shutting `other` has brought the unit. A junior keeps that water only
// if a senior or a peer lives on its return flow.
fn after_shutdown(take trial: Flow, peers: Peers, other: Size) -> Ruling {
  if other < peers.first { return :refused(:taken_by(other)) }
  if other <= peers.last { return :refused(:shared_with(other)) }
  short = first_short(trial, peers.last) else return :granted(trial)
  :refused(if short < peers.first { :carried_past_for(short) } else { :shared_with(short) })
}
