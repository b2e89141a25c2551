// A chain is a list of towers. A walker takes over the first, its guard takes over the second, and
// so on. That lets a guard free someone for a tower that they aren't qualified for themselves.

import ./rules { has_chain, is_chain, may_take }
import ./state { Guard, State, TowerId }

pub type Chain = List<TowerId>

// For each tower, returns a shortest chain by which `walker` can get it taken over, if there is one
// that stays clear of the `avoided` towers. Of equally short ones, it's the one that starts first
// along the shore, or with `starts_nearest`, the one with the shortest first walk.
pub fn search(
  state: State,
  walker: Guard,
  avoided: [TowerId],
  starts_nearest: Bool = false,
) -> List<Chain?> {
  proved require if starts_nearest {
    walker.span.first <= walker.span.last < state.shore.offsets.size
  }

  claim are_sound(result, state, walker, avoided)
  claim every tower, entry in result {
    (entry is not none) == has_chain(state, walker, tower, avoided)
  }

  claim goes_straight(result, state, walker, avoided)

  var found = Search { chains: List.filled(state.towers.size, none), queue: [] }
  found.extend(state, walker, [], avoided)
  if starts_nearest {
    found.queue.sort_by(stop => state.shore.walk(walker.span, stop))
  }

  var done = 0
  while done < found.queue.size and found.chains.any(entry => entry is none) {
    decreases found.queue.size - done + found.missing_count()

    // Every chain found is a real one.
    invariant are_sound(found.chains, state, walker, avoided)
    invariant goes_straight(found.chains, state, walker, avoided)

    // No move is missing for the walker, or for the guard of any tower that's done.
    invariant has_every_move(found.chains, state, walker, avoided)
    invariant found.is_queued() and 0 <= done <= found.queue.size
    invariant every at in 0..done { is_explored(found.chains, state, found.queue[at], avoided) }

    last = found.queue[done]
    if state.guard_on(last) is some(id) {
      chain = found.chains[last] else panic("a tower is queued once it has a chain")
      found.extend(state, state.guards[id], chain, avoided)
    }

    done += 1
  }

  prove every chain: [TowerId] {
    if is_chain(state, walker, chain, avoided) { is_found(found.chains, chain[chain.size - 1]) }
  } by {
    if done == found.queue.size {
      none_is_missed(found.chains, state, walker, avoided, chain, chain.size - 1)
    }
  }

  found.chains
}

spec fn are_sound(chains: [Chain?], state: State, walker: Guard, avoided: [TowerId]) -> Bool {
  chains.size == state.towers.size and every tower, entry in chains {
    if entry is some(chain) {
      is_chain(state, walker, chain, avoided) and chain.last() == tower
    }
  }
}

spec fn goes_straight(chains: [Chain?], state: State, walker: Guard, avoided: [TowerId]) -> Bool {
  every tower, entry in chains {
    if may_take(state, walker, tower, avoided) { entry is some(chain) and chain.size == 1 }
  }
}

// `queue` has the towers that have a chain, in the order that they were found.
data Search { chains: List<Chain?>, queue: List<TowerId> }

// Adds each new tower that `mover`, who is freed by `chain`, could walk on to.
fn Search.extend(edit self, state: State, mover: Guard, chain: [TowerId], avoided: [TowerId]) {
  proved require @chains.size == state.towers.size
  claim @chains.size == state.towers.size
  claim @queue.size + @missing_count() == (old @queue).size + (old self).missing_count()
  claim if (old self).is_queued() { @is_queued() }
  claim @queue.size >= (old @queue).size and every at, tower in old @queue { @queue[at] == tower }
  claim every at in 0..@chains.size {
    if (old @chains)[at] is none and may_take(state, mover, at, avoided) {
      @chains[at] is some(longer) and longer == chain + [at]
    } else {
      @chains[at] == (old @chains)[at]
    }
  }

  for to, tower in state.towers {
    if @chains[to] is none and mover.is_qualified(tower) and not avoided.has(to) {
      @chains[to] = chain + [to]
      @queue.push(to)
    }
  }
}

spec fn Search.missing_count(self) -> Int { @chains.count(entry => entry is none) }

spec fn Search.is_queued(self) -> Bool {
  every tower: TowerId { is_found(@chains, tower) == @queue.has(tower) }
}

spec fn is_found(chains: [Chain?], tower: TowerId) -> Bool {
  tower < chains.size and chains[tower] is not none
}

spec fn has_every_move(chains: [Chain?], state: State, mover: Guard, avoided: [TowerId]) -> Bool {
  every to in 0..state.towers.size {
    if may_take(state, mover, to, avoided) { is_found(chains, to) }
  }
}

spec fn is_explored(chains: [Chain?], state: State, from: TowerId, avoided: [TowerId]) -> Bool {
  every guard in state.guards {
    if rules.watches(guard, from) { has_every_move(chains, state, guard, avoided) }
  }
}

// Once no move leads to a new tower, no chain can leave the towers that were found.
proof fn none_is_missed(
  chains: [Chain?],
  state: State,
  walker: Guard,
  avoided: [TowerId],
  chain: [TowerId],
  at: Int,
) {
  require has_every_move(chains, state, walker, avoided)
  require every from in 0..chains.size {
    if is_found(chains, from) { is_explored(chains, state, from, avoided) }
  }

  claim if 0 <= at < chain.size and is_chain(state, walker, chain, avoided) {
    is_found(chains, chain[at])
  }

  if at > 0 {
    none_is_missed(chains, state, walker, avoided, chain, at - 1)
  }
}
