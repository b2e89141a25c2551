// Sends guards to empty towers.

import ./chains
import ./lemmas
import ./moves
import ./rules
import ./sharing { Candidates }
import ./state { Duty, Guard, GuardId, State, TowerId }

// `guard` can get `tower` filled by going to `first_stop`, which takes the time `walk`.
data Offer {
  guard: GuardId,
  tower: TowerId,
  first_stop: TowerId,
  priority: Priority,
  walk: Duration,
  value: Value,
}

// What counts for more than the length of a walk, lowest first.
data Priority {
  is_closed: Bool,
  // This is 1 for a guard who can go straight there.
  chain_size: Size,
  // It's lowest for the tower that needs the most qualifications.
  ease: Int,
  reluctance: Int,
}

Priority is Ordered

// What counts for less, lowest first. The least qualified guard goes, which keeps the others for
// what only they can do, and then the freshest.
data Value { qualifications: Size, watched: Duration }

Value is Ordered

fn Offer.new(state: State, id: GuardId, tower: TowerId, chain: [TowerId]) -> Offer {
  require id < state.guards.size, tower < state.towers.size
  require chain.size > 0 and chain[0] < state.towers.size

  guard = state.guards[id]
  Offer {
    guard: id,
    tower,
    first_stop: chain[0],
    priority: Priority {
      is_closed: state.closed.has(tower),
      chain_size: chain.size,
      ease: -state.towers[tower].needs.size,
      reluctance: guard.reluctance(),
    },
    walk: state.walk_time(id, chain[0]),
    value: Value { qualifications: guard.qualifications.size, watched: guard.watched },
  }
}

spec fn Offer.is_allowed(self, state: State) -> Bool {
  @guard < state.guards.size
    and state.guards[@guard].duty is :standby | :on_break | :walking(_, _)
    and not rules.is_overdue(state, state.guards[@guard])
    and @tower < state.towers.size
    and @first_stop < state.towers.size
    and state.guards[@guard].is_qualified(state.towers[@first_stop])
    and rules.is_open_to(state, state.guards[@guard], @first_stop)
    and rules.can_be_done(state, @first_stop, :fill(@tower))
    and orders_left(:walking(@first_stop, :fill(@tower)), exposed(state))
      < orders_left(state.guards[@guard].duty, exposed(state))
}

spec fn exposed(state: State) -> [Bool] {
  range_list(0, state.towers.size)
    .map(at => not rules.has_guard(state, at) and not state.closed.has(at))
}

// A spare may be sent to a closed stretch's tower and then turned around for open water, but nobody
// is turned away from open water.
spec fn orders_left(duty: Duty, exposed: [Bool]) -> Int {
  match duty {
    :standby => 2
    :walking(_, :fill(goal)) if exposed.get(goal) == true => 0
    else => 1
  }
}

pub fn fill_towers(edit state: State) {
  proved require rules.can_do_all_errands(state)
  claim rules.moves_only_free_guards(old state, state)
  claim rules.only_gives_orders(old state, state)
  claim every id, guard in state.guards {
    guard.duty is :walking(_, _) or guard.duty == (old state).guards[id].duty
  }

  claim rules.can_do_all_errands(state)
  claim rules.fills_every_tower(state)

  spec open_water = exposed(state)
  while next_offer(state) is some(offer) {
    decreases state.guards.sum(guard => orders_left(guard.duty, open_water))
    invariant exposed(state) == open_water
    invariant rules.only_gives_orders(old state, state)
    invariant every id, was in (old state).guards {
      duty = state.guards[id].duty
      duty == was.duty
        or (duty is :walking(_, _)
          and orders_left(duty, open_water) < orders_left(was.duty, open_water))
    }

    invariant rules.moves_only_free_guards(old state, state) and rules.can_do_all_errands(state)

    spec last = state
    state.assign(offer.guard, :walking(offer.first_stop, :fill(offer.tower)))
    proof lemmas.chains_last(last, state)
  }
}

// The offer with the first priority says which tower to try. It's filled next, unless another would
// get a guard with the same priority by a shorter walk.
fn next_offer(state: State) -> Offer? {
  claim if result is some(offer) { offer.is_allowed(state) } else { rules.fills_every_tower(state) }

  all = offers(state)
  first = try all.min_by(offer => (offer.priority, offer.value))
  var best = try with_best_guard(state, all, first)
  for rival in nearer_towers(all, best) {
    // Finding a tower's best guard is slow, and none of the remaining towers could win.
    if rival.walk >= best.walk { break }
    if with_best_guard(state, all, rival) is some(offer) and offer.is_nearer(best) { best = offer }
  }

  best
}

// The offer that's taken if this one's tower is filled next, by a chain of the same size. A guard
// whom the other empty towers can't do without goes there last.
fn with_best_guard(state: State, all: [Offer], like: Offer) -> Offer? {
  proved require every offer in all { offer.is_allowed(state) }

  needed_elsewhere = sharing.indispensable(state, other_vacancies(state, all, like.tower))
  all
    .filter(
      offer => offer.tower == like.tower and offer.priority.chain_size == like.priority.chain_size
    )
    .min_by(offer => (needed_elsewhere.has(offer.guard), offer.priority, offer.walk, offer.value))
}

// For each other tower that has an offer nearer than `than`, its nearest one. The nearest is first.
fn nearer_towers(all: [Offer], than: Offer) -> List<Offer> {
  var seen = Set.of([than.tower])
  all
    .filter(offer => offer.is_nearer(than))
    .sorted_by(offer => (offer.walk, offer.value))
    .filter(offer => seen.add(offer.tower))
}

// Distance decides only between offers with the same priority.
fn Offer.is_nearer(self, other: Offer) -> Bool {
  @walk < other.walk and @priority == other.priority
}

// The other towers that someone could go straight to. Open water doesn't give way to closed.
fn other_vacancies(state: State, all: [Offer], tower: TowerId) -> List<Candidates> {
  var openings = Map<TowerId, Candidates>()
  for offer in all {
    is_rival = offer.tower != tower and state.closed.has(offer.tower) == state.closed.has(tower)
    if is_rival and offer.priority.chain_size == 1 {
      openings.get_or_insert(offer.tower, []).push(offer.guard)
    }
  }

  openings.values()
}

fn offers(state: State) -> List<Offer> {
  claim every offer in result { offer.is_allowed(state) }
  claim if result.is_empty() { rules.fills_every_tower(state) }

  awaited = moves.awaited_towers(state)
  vacant = state.tower_ids().filter(at => not state.is_staffed(at) and not awaited.has(at))
  prove every at in 0..state.towers.size { vacant.has(at) == rules.is_vacant(state, at) }
  if vacant.is_empty() { return [] }

  var found = List<Offer>()
  for id, guard in state.guards {
    invariant every offer in found { offer.is_allowed(state) }
    invariant if found.is_empty() {
      every asked in state.guards[..id] {
        every tower in vacant { not rules.must_go(state, asked, tower) }
      }
    }

    if not is_available(state, guard) { continue }
    taken = awaited.filter(at => not guard.is_walking_to(at))
    chain_to = chains.search(state, guard, taken, starts_nearest: true)
    spec offered = found.size
    for at, tower in vacant {
      invariant found.size >= offered and every offer in found { offer.is_allowed(state) }
      invariant if found.is_empty() {
        every tried in vacant[..at] { not rules.must_go(state, guard, tried) }
      }

      chain = chain_to[tower] else continue
      if state.closed.has(tower) and guard.duty is not :standby { continue }

      // Only going straight there is sure to beat a chain that has already started.
      if chain.size > 1 and state.is_under_way(:fill(tower)) { continue }
      proof lemmas.first_leads_to_last(state, guard, chain, taken)
      found.push(Offer(state, id, tower, chain))
    }
  }

  found
}

// Open water is worth cutting a break short for, or turning a walker around. A late walker may not
// hear the order, and isn't counted on.
fn is_available(state: State, guard: Guard) -> Bool {
  match guard.duty {
    :standby | :on_break => true
    :walking(to, errand) => {
      is_needed = state.is_exposed(to) or (errand is :fill(goal) and state.is_exposed(goal))
      not is_needed and not state.is_late(guard)
    }
    :watching(_) | :backing_up(_) | :rescuing(_) | :absent => false
  }
}
