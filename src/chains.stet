// A chain is a list of towers. A walker takes over the first, its guard takes over the second, and
// so on. That lets a guard free someone for a tower that they aren't qualified for themselves.

import ./rules { is_chain, is_link, may_take }
import ./state { Guard, State, TowerId }

pub type Chain = List<TowerId>

// For each tower, returns a shortest chain by which `walker` can get it taken over, if there is one
// that stays clear of the `avoided` towers.
pub fn search(state: State, walker: Guard, avoided: [TowerId]) -> List<Chain?> {
  claim are_sound(result, state, walker, avoided)

  var found = Search { chains: List.filled(state.towers.size, none), queue: [] }
  found.extend(state, walker, [], avoided)

  var done = 0
  while done < found.queue.size {
    invariant are_sound(found.chains, state, walker, avoided)

    last = found.queue[done]
    if state.guard_on(last) is some(id) {
      chain = found.chains[last] else panic("a tower is queued once it has a chain")
      found.extend(state, state.guards[id], chain, avoided)
    }

    done += 1
  }

  found.chains
}

spec fn are_sound(chains: [Chain?], state: State, walker: Guard, avoided: [TowerId]) -> Bool {
  chains.size == state.towers.size and every tower, entry in chains {
    if entry is some(chain) {
      is_chain(state, walker, chain, avoided) and chain.last() == tower
    }
  }
}

// `queue` has the towers that have a chain, in the order that they were reached.
data Search { chains: List<Chain?>, queue: List<TowerId> }

// Adds each new tower that `mover`, who is freed by `chain`, could walk on to.
fn Search.extend(edit self, state: State, mover: Guard, chain: [TowerId], avoided: [TowerId]) {
  proved require @chains.size == state.towers.size
  claim @chains.size == state.towers.size
  claim every at in 0..@chains.size {
    if (old @chains)[at] is none and may_take(state, mover, at, avoided) {
      @chains[at] is some(longer) and longer == chain + [at]
    } else {
      @chains[at] == (old @chains)[at]
    }
  }

  for to, tower in state.towers {
    if @chains[to] is none and mover.is_qualified(tower) and not avoided.has(to) {
      @chains[to] = chain + [to]
      @queue.push(to)
    }
  }
}
