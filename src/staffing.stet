// Sends guards to empty towers.

import ./chains
import ./lemmas
import ./moves
import ./rules
import ./sharing { Candidates }
import ./state { Duty, Guard, GuardId, State, TowerId }

// `guard` can get `tower` filled in so many `walks`, by going to `first_stop`, which takes `time`.
data Offer { guard: GuardId, tower: TowerId, first_stop: TowerId, walks: Size, time: Duration }

spec fn Offer.is_allowed(self, state: State) -> Bool {
  @guard < state.guards.size
    and state.guards[@guard].duty is :standby | :on_break | :walking(_, _)
    and not rules.is_overdue(state, state.guards[@guard])
    and @tower < state.towers.size
    and @first_stop < state.towers.size
    and state.guards[@guard].is_qualified(state.towers[@first_stop])
    and rules.is_open_to(state, state.guards[@guard], @first_stop)
    and rules.can_be_done(state, @first_stop, :fill(@tower))
    and orders_left(:walking(@first_stop, :fill(@tower)), exposed(state))
      < orders_left(state.guards[@guard].duty, exposed(state))
}

spec fn exposed(state: State) -> [Bool] {
  range_list(0, state.towers.size)
    .map(at => not rules.has_guard(state, at) and not state.closed.has(at))
}

// A spare may be sent to a closed stretch's tower and then turned around for open water, but nobody
// is turned away from open water.
spec fn orders_left(duty: Duty, exposed: [Bool]) -> Int {
  match duty {
    :standby => 2
    :walking(_, :fill(goal)) if exposed.get(goal) == true => 0
    else => 1
  }
}

pub fn fill_towers(edit state: State) {
  proved require rules.can_do_all_errands(state)
  claim rules.moves_only_free_guards(old state, state)
  claim rules.only_gives_orders(old state, state)
  claim every id, guard in state.guards {
    guard.duty is :walking(_, _) or guard.duty == (old state).guards[id].duty
  }

  claim rules.can_do_all_errands(state)
  claim rules.fills_every_tower(state)

  spec open_water = exposed(state)
  while best_offer(state) is some(offer) {
    decreases state.guards.sum(guard => orders_left(guard.duty, open_water))
    invariant exposed(state) == open_water
    invariant rules.only_gives_orders(old state, state)
    invariant every id, was in (old state).guards {
      duty = state.guards[id].duty
      duty == was.duty
        or (duty is :walking(_, _)
          and orders_left(duty, open_water) < orders_left(was.duty, open_water))
    }

    invariant rules.moves_only_free_guards(old state, state) and rules.can_do_all_errands(state)

    spec last = state
    state.assign(offer.guard, :walking(offer.first_stop, :fill(offer.tower)))
    proof lemmas.chains_last(last, state)
  }
}

// The most urgent offer settles which tower is filled next, unless one that's just as urgent would
// get the same kind of guard by a shorter walk.
fn best_offer(state: State) -> Offer? {
  claim if result is some(offer) { offer.is_allowed(state) } else { rules.fills_every_tower(state) }

  all = offers(state)
  first = try all.min_by(offer => rank(state, offer))
  var best = try best_for(state, all, first), asked = Set.of([first.tower])
  for rival in all
      .filter(offer => beats(state, offer, best))
      .sorted_by(offer => (offer.time, rank(state, offer))) {
    if not beats(state, rival, best) or not asked.add(rival.tower) { continue }
    if best_for(state, all, rival) is some(offer) and beats(state, offer, best) { best = offer }
  }

  best
}

// The offer that's taken if this one's tower is filled next. A guard whom the other empty towers
// can't do without goes there last.
fn best_for(state: State, all: [Offer], like: Offer) -> Offer? {
  proved require every offer in all { offer.is_allowed(state) }

  needed_elsewhere = sharing.indispensable(state, other_vacancies(state, all, like.tower))
  all
    .filter(offer => offer.tower == like.tower and offer.walks == like.walks)
    .min_by(
      offer => (
        needed_elsewhere.has(offer.guard),
        priority(state, offer),
        offer.time,
        rank(state, offer),
      )
    )
}

fn beats(state: State, offer: Offer, other: Offer) -> Bool {
  require offer.guard < state.guards.size, offer.tower < state.towers.size
  require other.guard < state.guards.size, other.tower < state.towers.size

  offer.time < other.time and priority(state, offer) == priority(state, other)
}

// Lowest first: open water, then the fewest walks, then the most demanding tower, and then the
// guard who is easiest to spare.
fn priority(state: State, offer: Offer) -> (Bool, Int, Int, Int) {
  require offer.guard < state.guards.size, offer.tower < state.towers.size

  demands = state.towers[offer.tower].needs.size
  (
    state.closed.has(offer.tower),
    Int(offer.walks),
    -demands,
    state.guards[offer.guard].reluctance(),
  )
}

// Where distance doesn't decide, the least qualified guard goes, which keeps the others for what
// only they can do.
fn rank(state: State, offer: Offer) -> ((Bool, Int, Int, Int), Int, Duration) {
  require offer.guard < state.guards.size, offer.tower < state.towers.size

  guard = state.guards[offer.guard]
  (priority(state, offer), guard.qualifications.size, guard.watched)
}

// The other towers that someone could go straight to. Open water doesn't give way to closed.
fn other_vacancies(state: State, all: [Offer], tower: TowerId) -> List<Candidates> {
  var openings = Map<TowerId, Candidates>()
  for offer in all {
    is_rival = offer.tower != tower and state.closed.has(offer.tower) == state.closed.has(tower)
    if is_rival and offer.walks == 1 { openings.get_or_insert(offer.tower, []).push(offer.guard) }
  }

  openings.values()
}

fn offers(state: State) -> List<Offer> {
  claim every offer in result { offer.is_allowed(state) }
  claim if result.is_empty() { rules.fills_every_tower(state) }

  awaited = moves.awaited_towers(state)
  vacant = state.tower_ids().filter(at => not state.is_staffed(at) and not awaited.has(at))
  prove every at in 0..state.towers.size { vacant.has(at) == rules.is_vacant(state, at) }
  if vacant.is_empty() { return [] }

  var found = List<Offer>()
  for id, guard in state.guards {
    invariant every offer in found { offer.is_allowed(state) }
    invariant if found.is_empty() {
      every asked in state.guards[..id] {
        every tower in vacant { not rules.must_go(state, asked, tower) }
      }
    }

    if not is_available(state, guard) { continue }
    taken = awaited.filter(at => not guard.is_walking_to(at))
    chain_to = chains.search(state, guard, taken, starts_nearest: true)
    spec offered = found.size
    for at, tower in vacant {
      invariant found.size >= offered and every offer in found { offer.is_allowed(state) }
      invariant if found.is_empty() {
        every tried in vacant[..at] { not rules.must_go(state, guard, tried) }
      }

      chain = chain_to[tower] else continue
      if state.closed.has(tower) and guard.duty is not :standby { continue }

      // Only going straight there is sure to beat a chain that has already started.
      if chain.size > 1 and state.is_under_way(:fill(tower)) { continue }
      proof lemmas.first_leads_to_last(state, guard, chain, taken)
      time = state.walk_time(id, chain[0])
      found.push(Offer { guard: id, tower, first_stop: chain[0], walks: chain.size, time })
    }
  }

  found
}

// Open water is worth cutting a break short for, or turning a walker around. A late walker may not
// hear the order, and isn't counted on.
fn is_available(state: State, guard: Guard) -> Bool {
  match guard.duty {
    :standby | :on_break => true
    :walking(to, errand) => {
      is_needed = state.is_exposed(to) or (errand is :fill(goal) and state.is_exposed(goal))
      not is_needed and not state.is_late(guard)
    }
    :watching(_) | :backing_up(_) | :rescuing(_) | :absent => false
  }
}
