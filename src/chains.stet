// A chain is a list of towers. A walker takes over the first, its guard takes over the second, and
// so on. That lets a guard free someone for a tower that they aren't qualified for themselves.

import ./state { Guard, State, TowerId }

pub type Chain = List<TowerId>

// For each tower, returns a shortest chain by which `walker` can get it taken over, if there is one
// that stays clear of the `avoided` towers.
pub fn search(state: State, walker: Guard, avoided: [TowerId]) -> List<Chain?> {
  var found = Search { chains: List.filled(state.towers.size, none), queue: [] }
  found.extend(state, walker, [], avoided)

  var done = 0
  while done < found.queue.size {
    last = found.queue[done]
    if state.guard_on(last) is some(id) {
      chain = found.chains[last] else panic("a tower is queued once it has a chain")
      found.extend(state, state.guards[id], chain, avoided)
    }

    done += 1
  }

  found.chains
}

// `queue` has the towers that have a chain, in the order that they were reached.
data Search { chains: List<Chain?>, queue: List<TowerId> }

// Adds each new tower that `mover`, who is freed by `chain`, could walk on to.
fn Search.extend(edit self, state: State, mover: Guard, chain: [TowerId], avoided: [TowerId]) {
  for to, tower in state.towers {
    if @chains[to] is none and mover.is_qualified(tower) and not avoided.has(to) {
      @chains[to] = chain + [to]
      @queue.push(to)
    }
  }
}
