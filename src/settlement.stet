// Serves the demands, oldest first, until none of them can be given more.
import ./chains { cut_in_chain }
import ./district { District, is_within_rights }
import ./flow { Flow, balances, is_true, route }
import ./lifelines { drawing_enough, give_way }
import ./rulings { Refusal, Ruling, hear, is_justified }
import ./shares { is_owed_first, seniors_only }
import ./supplies { can_be_met }
import ./trades { Trades }
import ./trials { as_received, first_short, keeps_open, with_one_more, with_permit }
import ./turns { has_only_scraps, hear_passed_over, take_turn }

// The last three are only for rights that share.
pub type Standing =
  | unheard
  | served
  | shut  // It would only get a trickle, so it has no permit and isn't heard.
  | refused(Refusal)
  | reopened(Refusal)  // A later grant may have made the refusal out of date.
  | passed_over  // It can't take its turn, and is heard in full once its peers have had theirs.
  | put_off  // There are only scraps for it, or the round is about another, so it can wait.
  | recalled  // It was passed over or put off, and there may be more water now.

// The permits just after a demand has done without a lifeline. Only `force_open` reads these: if it
// has to shut that ditch, it goes back to them, to undo what was gained by living on its trickle.
pub data Parting { ditch: Size, permits: List<Int> }

// The standings are by rank, and there's a parting for the first time that each lifeline was shut.
pub data Settlement { flow: Flow, standings: List<Standing>, partings: List<Parting> = [] }

// Whether the books balance with each headgate taking just its permit, and that water is there.
pub spec fn is_deliverable(district: District, flow: Flow) -> Bool {
  is_within_rights(district, flow.permits)
    and balances(district, flow.accounts, flow.taken)
    and is_true(district, flow)
    and can_be_met(district, flow.permits)
    and every rank, demand in district.demands {
      if demand.diverts() {
        flow.taken[rank] == flow.permits[rank]
      } else {
        flow.taken[rank] == 0 and flow.accounts[demand.place].leaving >= flow.permits[rank]
      }
    }
}

// Whether the permits can be delivered, and no right that's shut has one.
pub spec fn is_under_way(district: District, flow: Flow, standings: [Standing]) -> Bool {
  is_deliverable(district, flow)
    and standings.size == district.demands.size
    and every rank, standing in standings { standing is not :shut or flow.permits[rank] == 0 }
}

pub spec fn is_settled(district: District, settlement: Settlement) -> Bool {
  is_under_way(district, settlement.flow, settlement.standings)
    and every rank, standing in settlement.standings {
      standing is :shut or is_decided(district, settlement.flow.permits, rank, standing)
    }
}

pub spec fn is_decided(district: District, permits: [Int], rank: Int, standing: Standing) -> Bool {
  if not (0 <= rank < permits.size and permits.size == district.demands.size) { return false }
  match standing {
    :served => permits[rank] == district.demands[rank].amount
    :refused(refusal) => is_justified(district, permits, rank, refusal)
    :unheard | :shut | :reopened(_) | :passed_over | :put_off | :recalled => false
  }
}

spec fn shuts_the_same(before: [Standing], after: [Standing]) -> Bool {
  after.size == before.size
    and every rank, standing in after { (standing is :shut) == (before[rank] is :shut) }
}

// A demand that's up for hearing. It `takes_turns` if it has a peer that's open.
data Case { rank: Size, standing: Standing, takes_turns: Bool }

// What lasts from one round to the next. The `verdicts` are, by rank, what came of each full
// hearing since the last grant, as another would come to the same.
data Docket {
  trades: Trades,
  verdicts: List<Refusal?>,
  lifelines: List<Size>,
  partings: List<Parting> = [],
}

spec fn is_up_to_date(district: District, flow: Flow, docket: Docket) -> Bool {
  (every parting in docket.partings { is_within_rights(district, parting.permits) })
    and every rank, verdict in docket.verdicts {
      if verdict is some(refusal) { is_justified(district, flow.permits, rank, refusal) }
    }
}

fn Docket.new(district: District, lifelines: [Size]) -> Docket {
  Docket { trades: Trades(district), verdicts: List.filled(district.demands.size, none), lifelines }
}

// What came of the last full hearing, if that's the kind that the case is due.
fn Docket.verdict_on(self, case: Case) -> Ruling? {
  if case.takes_turns and case.standing is not :passed_over { return none }
  :refused(try @verdicts[case.rank])
}

// The flow after a grant of these permits, and after any leap that it allows. The `lifelines` are
// those that had their minimums before it.
fn Docket.grant(
  edit self,
  district: District,
  standings: [Standing],
  case: Case,
  permits: [Int],
  lifelines: [Size],
) -> Flow {
  proved require is_within_rights(district, permits),
    standings.size == permits.size,
    every parting in @partings { is_within_rights(district, parting.permits) }
  claim is_under_way(district, result, standings) and is_up_to_date(district, result, self)

  var granted = trimmed(district, permits, standings)
  if @trades.leap(district, case.rank, granted.permits, case.takes_turns, lifelines)
      is some(later) {
    granted = trimmed(district, later, standings)
  }

  @record_grant(district, case.rank, granted, lifelines)
  granted
}

// Forgets the verdicts, and notes each lifeline that the grant has done without.
fn Docket.record_grant(
  edit self,
  district: District,
  rank: Size,
  granted: Flow,
  lifelines: [Size],
) {
  claim every verdict in @verdicts { verdict is none }
  claim every parting in @partings {
    (old @partings).has(parting) or parting.permits == granted.permits
  }

  @verdicts.fill(none)
  for ditch in lifelines {
    if keeps_open(district, granted, [ditch]) { continue }
    if not @partings.any(parting => parting.ditch == ditch) {
      @partings.push(Parting { ditch, permits: granted.permits })
    }

    // Otherwise two peers could take the same units from each other forever.
    if district.peers[rank].has(ditch) { @lifelines.retain(other => other != ditch) }
  }
}

// A round that's `about` one right gives the others only what's quick to find.
type Round = first | later | about(Size)

// The answer is that of a basin without the rights that are shut.
pub fn settle(district: District, is_shut: [Bool]) -> Settlement {
  require is_shut.size == district.demands.size
  claim is_settled(district, result)
  claim every rank, standing in result.standings { (standing is :shut) == is_shut[rank] }

  resettle(district, List.filled(is_shut.size, 0), is_shut, lifelines: [])
}

// Goes on from these permits, and keeps the lifelines open.
pub fn resettle(
  district: District,
  permits: [Int],
  is_shut: [Bool],
  lifelines: [Size],
) -> Settlement {
  proved require is_within_rights(district, permits), is_shut.size == permits.size
  claim is_settled(district, result)
  claim every rank, standing in result.standings { (standing is :shut) == is_shut[rank] }
  claim every parting in result.partings { is_within_rights(district, parting.permits) }

  unheard = is_shut.map(flag => if flag { Standing.shut } else { Standing.unheard })
  var flow = trimmed(district, permits, unheard)
  var docket = Docket(district, lifelines), round = Round.first
  loop {
    var standings = copy unheard
    has_granted = hear_round(district, edit flow, edit standings, edit docket, round)

    // A grant can leave an earlier refusal out of date, so only a round with none is final.
    if not has_granted {
      return Settlement { flow, standings, partings: docket.partings }
    }

    round = :later
  }
}

// The two revisions are many times quicker than `resettle`, and are only for guessing, since they
// keep no lifelines and others may be owed what rounding hides. This one hears an open right again,
// and is final for that right alone.
pub fn revise_for(district: District, earlier: Settlement, rank: Size) -> Settlement {
  proved require is_under_way(district, earlier.flow, earlier.standings),
    rank < district.demands.size
  claim is_under_way(district, result.flow, result.standings)
  claim is_decided(district, result.flow.permits, rank, result.standings[rank])

  var flow = copy earlier.flow, standings = copy earlier.standings
  var docket = Docket(district, lifelines: [])
  loop {
    summon(edit standings, district, flow, rank)
    has_granted = hear_round(district, edit flow, edit standings, edit docket, :about(rank))
    if not has_granted { return Settlement { flow, standings } }
  }
}

// This one shuts an open right, and hands out its water.
pub fn revise_without(district: District, earlier: Settlement, rank: Size) -> Settlement {
  proved require is_under_way(district, earlier.flow, earlier.standings),
    rank < district.demands.size
  claim is_under_way(district, result.flow, result.standings)

  var standings = copy earlier.standings
  for peer in district.peers[rank].first..=district.peers[rank].last {
    if standings[peer] is not :shut { standings[peer] = :unheard }
  }

  standings[rank] = :shut
  var flow = trimmed(district, earlier.flow.permits, standings)
  var docket = Docket(district, lifelines: [])
  reopen_cases(edit standings, district, earlier.flow, flow)
  loop {
    has_granted = hear_round(district, edit flow, edit standings, edit docket, :about(rank))
    if not has_granted { return Settlement { flow, standings } }
  }
}

// Marks a right to be heard, and with it any others that may be owed more.
fn summon(edit standings: List<Standing>, district: District, flow: Flow, rank: Size) {
  claim standings.size == (old standings).size and standings[rank] is :unheard
  claim every other, standing in standings {
    standing is not :shut or (old standings)[other] is :shut
  }

  for other, edit standing in standings {
    if other == rank or standing is not :refused(_) | :put_off { continue }
    if has_call(district, flow, other, rank) {
      standing = if district.shares(other) { :passed_over } else { :unheard }
    } else if standing is :refused(refusal) {
      standing = :reopened(refusal)
    }
  }

  standings[rank] = :unheard
}

// Whether `other` could have one more unit with all the junior units shut, or by taking one of them
// from `rank`. With no return flows, that's whenever a hearing would grant it more.
fn has_call(district: District, flow: Flow, other: Size, rank: Size) -> Bool {
  last = district.peers[other].last
  kept = seniors_only(district, flow.permits, other, flow.permits[other] + 1)
  if first_short(route(district, kept), last) is none { return true }
  if kept[rank] == flow.permits[rank] { return false }

  asked = with_one_more(district, flow, other)
  first_short(with_permit(district, asked, rank, flow.permits[rank] - 1), last) is none
}

// Hears the demands that are waiting, until none is. Returns whether any was granted more.
//
// This ends because each grant gives one demand more and takes no unit that's senior, so the units
// that are held only ever rise in dictionary order. A leap repeats such a rise.
fn hear_round(
  district: District,
  edit flow: Flow,
  edit standings: List<Standing>,
  edit docket: Docket,
  round: Round,
) -> Bool {
  proved require is_under_way(district, flow, standings), is_up_to_date(district, flow, docket)
  claim is_under_way(district, flow, standings) and shuts_the_same(old standings, standings)
  claim is_up_to_date(district, flow, docket)
  claim result or every rank, standing in standings {
    if (old standings)[rank] is :unheard and round.hears_in_full(rank) {
      is_decided(district, flow.permits, rank, standing)
    }
  }

  var has_granted = false
  while next_to_hear(district, flow, standings) is some(rank) {
    invariant is_under_way(district, flow, standings) and shuts_the_same(old standings, standings)
    invariant is_up_to_date(district, flow, docket)
    invariant has_granted or every heard, standing in standings {
      if (old standings)[heard] is :unheard and round.hears_in_full(heard) {
        standing is :unheard | :passed_over or is_decided(district, flow.permits, heard, standing)
      }
    }

    case = Case {
      rank,
      standing: standings[rank],
      takes_turns: has_open_peer(district, standings, rank),
    }

    if shortcut(district, flow, case, round) is some(standing) {
      standings[rank] = standing
      continue
    }

    lifelines = drawing_enough(district, flow, docket.lifelines)
    ruling = docket.verdict_on(case) else hear_case(district, flow, standings, case, lifelines)
    match ruling {
      none => standings[rank] = if round.hears_in_full(rank) { :passed_over } else { :put_off }
      some(:refused(refusal)) => {
        standings[rank] = :refused(refusal)
        docket.verdicts[rank] = refusal
      }
      some(:granted(trial)) => {
        granted = docket.grant(district, standings, case, trial.permits, lifelines)
        reopen_cases(edit standings, district, flow, granted)
        flow = granted
        has_granted = true
      }
    }
  }

  has_granted
}

// The standing of a demand that needs no hearing just now.
fn shortcut(district: District, flow: Flow, case: Case, round: Round) -> Standing? {
  rank = case.rank
  if flow.permits[rank] == district.demands[rank].amount { return :served }

  is_rehearing = case.standing is :reopened(_) | :recalled
  if round is :first
      and is_rehearing
      and case.takes_turns
      and has_only_scraps(district, flow, rank) {
    return :put_off
  }

  // Most reopened cases come to nothing, and a hearing is slow. What only rounding would allow can
  // wait for the next round. A chain earns a hearing even if it would starve a lifeline.
  :reopened(refusal) = case.standing else return none
  if cut_in_chain(district, flow, rank, lifelines: []) is none { :refused(refusal) } else { none }
}

// Gives a demand the kind of hearing that it's due. It's none if a right can't take its turn.
fn hear_case(
  district: District,
  flow: Flow,
  standings: [Standing],
  case: Case,
  lifelines: [Size],
) -> Ruling? {
  proved require is_under_way(district, flow, standings),
    case.rank < flow.permits.size,
    flow.permits[case.rank] < district.demands[case.rank].amount,
    not case.takes_turns or district.shares(case.rank)
  claim if result is some(:granted(trial)) { is_within_rights(district, trial.permits) }
  claim if result is some(:refused(refusal)) {
    is_justified(district, flow.permits, case.rank, refusal)
  }

  rank = case.rank
  ruling: Ruling = if not case.takes_turns {
    hear(district, flow, rank)
  } else if case.standing is :passed_over {
    hear_passed_over(district, flow, rank)
  } else {
    :granted(
      try take_turn(district, flow, rank, waiting_peers(district, standings, rank), lifelines)
    )
  }

  if ruling is :granted(trial) and not keeps_open(district, trial, lifelines) {
    called = trimmed(district, trial.permits, standings)
    return give_way(district, flow, rank, called, lifelines, case.takes_turns)
  }

  ruling
}

fn Round.hears_in_full(self, rank: Int) -> Bool {
  if self is :about(only) { rank == only } else { true }
}

// The waiting demand whose next unit is owed first. One that's passed over waits for its peers.
fn next_to_hear(district: District, flow: Flow, standings: [Standing]) -> Size? {
  claim if result is some(rank) {
    rank < standings.size and standings[rank] is not :shut
  } else {
    every standing in standings { standing is not :unheard | :passed_over }
  }

  var next = try standings.find_where(standing => wants_turn(standing) or standing is :passed_over)
  for peer in next + 1..=district.peers[next].last {
    if not wants_turn(standings[peer]) and standings[peer] is not :passed_over { continue }
    goes_first = if wants_turn(standings[peer]) == wants_turn(standings[next]) {
      is_owed_first(district, peer, flow.permits[peer], next, flow.permits[next])
    } else {
      wants_turn(standings[peer])
    }

    if goes_first { next = peer }
  }

  next
}

// A right whose peers are all shut is heard as if it had none.
fn has_open_peer(district: District, standings: [Standing], rank: Size) -> Bool {
  any peer in district.peers[rank].first..=district.peers[rank].last {
    peer != rank and district.demands[peer].amount > 0 and standings[peer] is not :shut
  }
}

fn waiting_peers(district: District, standings: [Standing], rank: Size) -> List<Size> {
  var waiting = List<Size>()
  for peer in district.peers[rank].first..=district.peers[rank].last {
    if wants_turn(standings[peer]) { waiting.push(peer) }
  }

  waiting
}

fn wants_turn(standing: Standing) -> Bool { standing is :unheard | :reopened(_) | :recalled }

// Lowers each permit to what it receives, since a grant may have taken a junior's water. A right
// that's shut receives nothing.
fn trimmed(district: District, granted: [Int], standings: [Standing]) -> Flow {
  proved require is_within_rights(district, granted), standings.size == granted.size
  claim is_under_way(district, result, standings)

  permits =
    List.filled_by(granted.size, rank => if standings[rank] is :shut { 0 } else { granted[rank] })
  as_received(district, route(district, permits))
}

// Marks the demands that a grant may matter to, so that they're heard before any junior takes the
// water. They include seniors, because a ditch that goes around a losing reach adds to the river.
fn reopen_cases(edit standings: List<Standing>, district: District, before: Flow, after: Flow) {
  claim shuts_the_same(old standings, standings)

  rises = List.filled_by(
    after.accounts.size,
    place => after.accounts[place].leaving > before.accounts[place].leaving,
  )
  has_risen = district.demands.map(demand => rises[demand.place])

  // A right that shares can be held back by any peer downstream.
  var rises_below = copy rises
  for place, next in reverse district.river.next {
    if next is some(below) and rises_below[below] { rises_below[place] = true }
  }

  for rank, edit standing in standings {
    has_changed = after.permits[rank] != before.permits[rank]
    place = district.demands[rank].place
    may_share_more = rises_below[place]
    match standing {
      :served => if has_changed { standing = :unheard }
      :passed_over | :put_off => {
        // With any other amount at the headgate, the next unit may round differently.
        has_moved = after.accounts[place].leaving != before.accounts[place].leaving
        if has_changed or has_moved or may_share_more { standing = :recalled }
      }
      :refused(refusal) => {
        may_get_more = has_risen[rank]
          or (refusal.senior() is some(senior) and has_risen[senior])
          or (refusal is :shared_with(_) and may_share_more)
        if has_changed or may_get_more { standing = :reopened(refusal) }
      }
      :unheard | :shut | :reopened(_) | :recalled => {}
    }
  }
}
