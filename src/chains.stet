// Finds water for a demand by cutting several juniors partway, each to make up for the one before.
//
// A larger permit leaves a shortfall at its junction. Cutting a junior there moves the shortfall to
// where that junior's water used to return, and it can be moved along the river too. A chain is a
// series of such moves that ends with nothing missing.
import ./district { District, is_within_rights }
import ./flow { Flow, route }
import ./shares { seniors_only }
import ./trials { bisect, first_short }
import ./units { Percent, Units, fraction, least_before_loss, max_units, share }

// A way to make up a shortfall at one junction, which may leave one at another.
type Move =
  | cut(Size)        // The junior of this rank diverts less, and so returns less.
  | send_less(Size)  // Less goes down the reach below this place.
  | send_more(Size)  // More comes down the reach below this place, which is just upstream.

// The `moves` start at the demand's junction. A `circuit` starts where they end, and comes back
// there with less missing than it set out with.
data Chain { moves: List<Move>, circuit: List<Move> = [] }

// A search on behalf of one demand. `spare` is, by place, the water leaving that no minimum flow
// needs.
data ChainSearch {
  district: read District,
  flow: read Flow,
  rank: Size,
  owed: [Int],
  lifelines: [Size],
  spare: List<Int>,
}

// The smallest shortfall that the search has brought to a place, and the place and move before it.
data Reached { shortfall: F64, by: (Size, Move)? = none }

// Two shortfalls whose ratio is within this of 1 differ only by floating-point error.
const tolerance = 1e-12

// Where a chain only just breaks even, rounding decides, so this many raises are tried on it.
const tries = 10_000

// Returns a flow in which the demand has more, no senior is short and each lifeline has its
// minimum.
pub fn cut_in_chain(district: District, flow: Flow, rank: Size, lifelines: [Size]) -> Flow? {
  claim if result is some(trial) { is_within_rights(district, trial.permits) }

  if flow.permits[rank] == district.demands[rank].amount { return none }
  var owed = seniors_only(district, flow.permits, rank, flow.permits[rank] + 1)
  owed[rank] = district.demands[rank].amount
  ChainSearch(district, flow, rank, owed, lifelines).by_roomiest_chain()
}

// Whether some chain has room for this raise, as if nothing were rounded and no ditch were a
// lifeline.
pub fn has_chain_for(district: District, flow: Flow, rank: Size, raise: Units) -> Bool {
  owed = seniors_only(district, flow.permits, rank, flow.permits[rank] + 1)
  ChainSearch(district, flow, rank, owed, lifelines: []).find_chain(raise) is not none
}

// The same, where the demand gets no more than it's `owed`, and nobody is cut below that.
pub fn cut_toward(
  district: District,
  flow: Flow,
  rank: Size,
  owed: [Int],
  lifelines: [Size],
) -> Flow? {
  claim if result is some(trial) { is_within_rights(district, trial.permits) }

  // These raises are many and small, and one chain usually has room for all of one.
  search = ChainSearch(district, flow, rank, owed, lifelines)
  raise = search.lacking()
  if search.find_chain(raise) is some(chain) and search.is_made_up(chain, raise) {
    return search.flow_after(chain, raise)
  }

  search.by_roomiest_chain()
}

// The chain with the most room goes first, or a senior might get its water a scrap at a time.
fn ChainSearch.by_roomiest_chain(self) -> Flow? {
  claim if result is some(trial) { is_within_rights(@district, trial.permits) }

  var chains = List<Chain>(), room = 1
  while room <= @lacking() and @find_chain(room) is some(chain) {
    chains.push_unique(chain)
    room = room.checked_mul(10) else break
  }

  for _, chain in reverse chains {
    if @largest_raise(chain) is some(raise) { return @flow_after(chain, raise) }
  }

  none
}

fn ChainSearch.flow_after(self, chain: Chain, raise: Units) -> Flow {
  claim is_within_rights(@district, result.permits)

  permits = @permits_after(chain, raise)
  is_allowed = permits.size == @district.demands.size
    and every other, permit in permits { 0 <= permit <= @district.demands[other].amount }
  if not is_allowed { panic("a chain stays within everyone's rights") }
  trial = route(@district, permits)
  if first_short(trial, @district.peers[@rank].last) is not none {
    panic("a chain leaves nothing missing")
  }

  trial
}

fn ChainSearch.new(
  district: District,
  flow: Flow,
  rank: Size,
  owed: [Int],
  lifelines: [Size],
) -> ChainSearch {
  var spare = flow.accounts.map(account => account.leaving)
  flow.each_reserve(district, rank, (place, water) => { spare[place] -= water })
  ChainSearch { district, flow, rank, owed, lifelines, spare }
}

// Looks for a chain with room for this raise, as if nothing were rounded. This is the Bellman-Ford
// search, with a product of ratios in place of a sum of lengths.
fn ChainSearch.find_chain(self, raise: Units) -> Chain? {
  demand = @district.demands[@rank]
  var reached = List.filled(@spare.size, Reached { shortfall: F64.infinity() })
  reached[demand.place].shortfall = F64(raise)
  var pending = Deque<Size>(), moves = List<Move>()
  pending.push_back(demand.place)
  while pending.pop_front() is some(place) {
    shortfall = reached[place].shortfall
    if demand.returns is some(back)
        and back.place == place
        and shortfall * (1.0 - tolerance) <= F64(raise) * fraction(back.percent) {
      return Chain { moves: moves_to(reached, place) }
    }

    @list_moves(place, shortfall, edit moves)
    for move in moves {
      (to, ratio) = @effect(move) else return Chain { moves: moves_to(reached, place) + [move] }
      if shortfall * ratio >= reached[to].shortfall * (1.0 - tolerance) { continue }
      if is_on_the_way(reached, to, place) {
        lead = moves_to(reached, to)
        chain = Chain { circuit: moves_to(reached, place)[lead.size..] + [move], moves: lead }

        // A circuit that barely gains needs far more room than the shortfall itself.
        if @left_missing(chain, raise) is none { continue }
        return chain
      }

      reached[to] = Reached { shortfall: shortfall * ratio, by: (place, move) }
      pending.push_back(to)
    }
  }

  none
}

// Fills `moves` with those that have room for a shortfall at this place.
fn ChainSearch.list_moves(self, place: Size, shortfall: F64, edit moves: List<Move>) {
  moves.clear()
  if F64(@spare[place]) >= shortfall { moves.push(:send_less(place)) }
  for junior in reverse @district.headgates[place] {
    if junior < @district.peers[@rank].first { break }
    if F64(@cuttable(junior)) >= shortfall { moves.push(:cut(junior)) }
  }

  for above in @district.river.tributaries[place] {
    if @loss_below(above) < 100 { moves.push(:send_more(above)) }
  }
}

// Where a move leaves a shortfall, and how large it is for each unit made up. It's none if nobody
// will miss the water.
fn ChainSearch.effect(self, move: Move) -> (Size, F64)? {
  (to, ratio) = match move {
    :cut(junior) => {
      back = try @district.demands[junior].returns
      (back.place, fraction(back.percent))
    }
    :send_less(place) => (try @district.river.next[place], fraction(100 - @loss_below(place)))
    :send_more(place) => (place, 1.0 / fraction(100 - @loss_below(place)))
  }

  if ratio > 0.0 { (to, ratio) } else { none }
}

fn moves_to(reached: [Reached], end: Size) -> List<Move> {
  var moves = List<Move>(), place = end
  while reached[place].by is some((before, move)) {
    moves.push(move)
    place = before
  }

  moves.reversed()
}

fn is_on_the_way(reached: [Reached], wanted: Size, end: Size) -> Bool {
  if not reached[wanted].shortfall.is_finite() { return false }
  var place = end
  while place != wanted {
    (before, _) = reached[place].by else return false
    place = before
  }

  true
}

// The largest raise that a chain makes up for in whole units.
fn ChainSearch.largest_raise(self, chain: Chain) -> Units? {
  most = bisect(0, @lacking(), raise => @left_missing(chain, raise) is not none)
  for raise in reverse max(most - tries, 0) + 1..=most {
    if @is_made_up(chain, raise) { return raise }
  }

  none
}

fn ChainSearch.is_made_up(self, chain: Chain, raise: Units) -> Bool {
  @left_missing(chain, raise) is some(missing) and missing <= 0
}

// How much is still missing at the end of a chain. It's none if there's no room for the raise.
fn ChainSearch.left_missing(self, chain: Chain, raise: Units) -> Int? {
  missing = try @after_moves(chain.moves, raise)
  if chain.circuit.is_empty() {
    demand = @district.demands[@rank]
    had = @flow.permits[@rank]
    missing - (demand.returned(had + raise) - demand.returned(had))
  } else {
    sent = @sent_around(chain.circuit, missing)
    missing - (sent - try @after_moves(chain.circuit, sent))
  }
}

// The shortfall that comes back from a circuit smaller by as much as is missing, if there's room.
fn ChainSearch.sent_around(self, circuit: [Move], missing: Units) -> Units {
  most = @first_room(circuit)
  too_little = bisect(0, max_units - 1, sent => {
    sent <= most and @after_moves(circuit, sent) is some(left) and sent - left < missing
  })

  too_little + 1
}

// No more than this can be sent around, since a shortfall only grows on its way upstream.
fn ChainSearch.first_room(self, circuit: [Move]) -> Int {
  for move in circuit {
    match move {
      :cut(junior) => return @cuttable(junior)
      :send_less(place) => return @spare[place]
      :send_more(_) => {}
    }
  }

  panic("a circuit comes back downstream")
}

fn ChainSearch.permits_after(self, chain: Chain, raise: Units) -> List<Int> {
  var permits = copy @flow.permits, missing = raise
  permits[@rank] += raise
  for index, move in chain.moves + chain.circuit {
    if index == chain.moves.size { missing = @sent_around(chain.circuit, missing) }
    if move is :cut(junior) { permits[junior] -= missing }
    missing = @after_move(move, missing) else panic("the chain has room for the raise")
  }

  permits
}

fn ChainSearch.after_moves(self, moves: [Move], shortfall: Units) -> Units? {
  var missing = shortfall
  for move in moves { missing = try @after_move(move, missing) }
  missing
}

// The shortfall that a move leaves, in whole units. It's none if the move has no room for this one.
fn ChainSearch.after_move(self, move: Move, missing: Units) -> Units? {
  match move {
    :cut(junior) => {
      ditch = @district.demands[junior]
      had = @flow.permits[junior]
      if missing > @cuttable(junior) { return none }
      ditch.returned(had) - ditch.returned(had - missing)
    }
    :send_less(place) => {
      if missing > @spare[place] { return none }
      if @district.river.next[place] is none { return 0 }
      account = @flow.accounts[place]
      missing - (account.lost - share(account.leaving - missing, @loss_below(place)))
    }
    :send_more(place) => {
      account = @flow.accounts[place]
      needed = try least_before_loss(account.leaving - account.lost + missing, @loss_below(place))
      max(needed - account.leaving, 0)
    }
  }
}

fn ChainSearch.lacking(self) -> Int { @owed[@rank] - @flow.permits[@rank] }

fn ChainSearch.cuttable(self, junior: Size) -> Int {
  least = if @lifelines.has(junior) { @district.demands[junior].minimum_draw() } else { 0 }
  @flow.permits[junior] - max(@owed[junior], least)
}

fn ChainSearch.loss_below(self, place: Size) -> Percent {
  @district.river.junctions[place].loss_percent
}
