// Sends guards to empty towers.

import ./state { GuardId, State, TowerId }

data Offer { guard: GuardId, tower: TowerId }

pub fn fill_towers(edit state: State) {
  while best_offer(state) is some(offer) { state.assign(offer.guard, :walking(offer.tower)) }
}

// Open water comes first, and then the most demanding tower. The guard with the fewest
// qualifications goes, which keeps the others for what only they can do.
fn best_offer(state: State) -> Offer? {
  offers(state).min_by(offer => {
    guard = state.guards[offer.guard]
    (
      state.closed.has(offer.tower),
      -state.towers[offer.tower].needs.size,
      guard.qualifications.size,
      guard.watched,
    )
  })
}

fn offers(state: State) -> List<Offer> {
  var found = List<Offer>()
  for tower in 0..state.towers.size {
    if state.is_staffed(tower) or state.expects_walker(tower) { continue }
    for id, guard in state.guards {
      if guard.duty is :standby and guard.is_qualified(state.towers[tower]) {
        found.push(Offer { guard: id, tower })
      }
    }
  }

  found
}
