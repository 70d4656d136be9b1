// Says why a right that shares can't have one more unit, once its peers have had their permits.
import ./district { District, Peers, is_within_rights }
import ./flow { Flow, is_true }
import ./rulings { Ruling, is_true_shared_refusal }
import ./shared_reasons { is_peer, is_suspect, runs_dry, serves_whole_date, shut_from, stays_dry }
import ./shares { largest_share_first }
import ./supplies { goes_short }
import ./trials { drawing_above, first_short, with_permit }

// In `asked`, the right has asked for that unit, and `short` is the oldest who goes short. A reason
// that names a minimum flow or an older right comes before one that names a peer.
pub fn explain(district: District, asked: Flow, rank: Size, short: Size) -> Ruling {
  proved require is_within_rights(district, asked.permits),
    is_true(district, asked),
    rank < district.demands.size,
    district.demands[rank].diverts(),
    short <= district.peers[rank].last,
    goes_short(district, asked.permits, short),
    asked.permits[short] > 0,
    every older in 0..short { not goes_short(district, asked.permits, older) }
  claim if result is :granted(trial) { is_within_rights(district, trial.permits) }
  claim if result is :refused(refusal) {
    is_true_shared_refusal(district, asked.permits, rank, refusal)
  }

  peers = district.peers[rank]
  if not is_dry(district, asked, rank) {
    if short < peers.first { return :refused(:left_for(short)) }
    return :refused(:shared_with(largest_that_frees(district, asked, rank, short) else short))
  }

  ruling = shut_off(district, asked, rank, spares_peers: true)
  if ruling is not :refused(:shared_with(_) | :no_water) { return ruling }
  if largest_that_frees(district, asked, rank, rank) is some(peer) {
    return :refused(:shared_with(peer))
  }

  shut_off(district, asked, rank, spares_peers: false)
}

// Whether a right's junction hasn't enough for it, after its peers there.
pub fn is_dry(district: District, flow: Flow, rank: Size) -> Bool {
  claim if is_true(district, flow) { result == runs_dry(district, flow.permits, rank) }

  peers = district.peers[rank]
  district.headgates[district.demands[rank].place].any(
    other => peers.has(other) and flow.is_short(other)
  )
}

// The peer with the largest share whose shutdown alone would leave nobody short. Only those that
// draw where `short` does, or upstream, could.
fn largest_that_frees(district: District, asked: Flow, rank: Size, short: Size) -> Size? {
  claim if result is some(peer) {
    peer != rank
      and is_peer(district, peer, rank)
      and serves_whole_date(district, asked.permits.with_item_at(peer, 0), rank)
  }

  peers = district.peers[rank]
  near = (drawing_above(district, asked, short) + [short]).filter(
    other => other != rank and peers.has(other)
  )
  for peer in largest_share_first(district, asked.permits, near) {
    if first_short(with_permit(district, asked, peer, 0), peers.last) is none { return peer }
  }

  none
}

// Shuts each headgate above the right alone, and then all of them in turn, until the unit arrives.
// The search goes on past one that only points to a peer, in case another points to an older right.
fn shut_off(district: District, asked: Flow, rank: Size, spares_peers: Bool) -> Ruling {
  proved require is_within_rights(district, asked.permits),
    is_true(district, asked),
    runs_dry(district, asked.permits, rank)
  claim if result is :granted(trial) { is_within_rights(district, trial.permits) }
  claim if result is :refused(refusal) {
    if refusal is :no_water {
      stays_dry(district, asked.permits, rank, spares_peers)
    } else {
      is_true_shared_refusal(district, asked.permits, rank, refusal)
    }
  }

  peers = district.peers[rank]
  suspects =
    drawing_above(district, asked, rank).filter(other => not (spares_peers and peers.has(other)))
  var in_the_way: Size? = none
  for index, other in suspects {
    invariant if in_the_way is some(peer) {
      is_true_shared_refusal(district, asked.permits, rank, :shared_with(peer))
    } else {
      every tried in suspects[..index] {
        runs_dry(district, asked.permits.with_item_at(tried, 0), rank)
      }
    }

    trial = with_permit(district, asked, other, 0)
    if is_dry(district, trial, rank) { continue }
    ruling = after_shutdown(trial, peers, other)
    :refused(:shared_with(peer)) = ruling else return ruling
    in_the_way = peer
  }

  if in_the_way is some(peer) { return :refused(:shared_with(peer)) }

  var together = copy asked
  for index, other in suspects {
    invariant is_true(district, together) and runs_dry(district, together.permits, rank)
    invariant every at, permit in together.permits {
      permit == if suspects[..index].has(at) { 0 } else { asked.permits[at] }
    }

    prove together.permits == shut_from(district, asked.permits, rank, other + 1, spares_peers)
    together = with_permit(district, together, other, 0)
    prove together.permits == shut_from(district, asked.permits, rank, other, spares_peers)
    if not is_dry(district, together, rank) { return after_shutdown(together, peers, other) }
  }

  prove together.permits == shut_from(district, asked.permits, rank, 0, spares_peers)
  :refused(:no_water)
}

// Rules on a trial in which shutting `other` has brought the unit. A junior keeps that water only
// if a senior or a peer lives on its return flow.
fn after_shutdown(take trial: Flow, peers: Peers, other: Size) -> Ruling {
  if other < peers.first { return :refused(:taken_by(other)) }
  if other <= peers.last { return :refused(:shared_with(other)) }
  short = first_short(trial, peers.last) else return :granted(trial)
  :refused(if short < peers.first { :carried_past_for(short) } else { :shared_with(short) })
}
