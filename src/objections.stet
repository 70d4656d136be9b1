// Says why a right that shares can't have one more unit, once its peers have had their permits.
import ./district { District, is_within_rights }
import ./flow { Flow, is_true }
import ./rulings { Ruling, is_true_shared_refusal }
import ./shared_reasons { is_peer, serves_whole_date }
import ./shares { largest_share_first }
import ./shortages { is_dry, trace_shortage }
import ./supplies { goes_short }
import ./trials { drawing_above, first_short, with_permit }

// In `asked`, the right has asked for that unit, and `short` is the oldest who goes short. A reason
// that names a minimum flow or an older right comes before one that names a peer.
pub fn explain(district: District, asked: Flow, rank: Size, short: Size) -> Ruling {
  proved require is_within_rights(district, asked.permits),
    is_true(district, asked),
    rank < district.demands.size,
    district.shares(rank),
    short <= district.peers[rank].last,
    goes_short(district, asked.permits, short),
    asked.permits[short] > 0,
    every older in 0..short { not goes_short(district, asked.permits, older) }
  claim if result is :granted(trial) { is_within_rights(district, trial.permits) }
  claim if result is :refused(refusal) {
    is_true_shared_refusal(district, asked.permits, rank, refusal)
  }

  peers = district.peers[rank]
  if not is_dry(district, asked, rank) {
    if short < peers.first { return :refused(:left_for(short)) }
    return :refused(:shared_with(largest_that_frees(district, asked, rank, short) else short))
  }

  ruling = trace_shortage(district, asked, rank, spares_peers: true)
  if ruling is not :refused(:shared_with(_) | :no_water) { return ruling }
  if largest_that_frees(district, asked, rank, rank) is some(peer) {
    return :refused(:shared_with(peer))
  }

  trace_shortage(district, asked, rank, spares_peers: false)
}

// The peer with the largest share whose shutdown alone would leave nobody short. Only those that
// draw where `short` does, or upstream, could.
fn largest_that_frees(district: District, asked: Flow, rank: Size, short: Size) -> Size? {
  claim if result is some(peer) {
    peer != rank
      and is_peer(district, peer, rank)
      and serves_whole_date(district, asked.permits.with_item_at(peer, 0), rank)
  }

  peers = district.peers[rank]
  near = (drawing_above(district, asked, short) + [short]).filter(
    other => other != rank and peers.has(other)
  )
  for peer in largest_share_first(district, asked.permits, near) {
    if first_short(with_permit(district, asked, peer, 0), peers.last) is none { return peer }
  }

  none
}
