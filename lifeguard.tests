import ./src/state { Errand }

// What each guard's walk is for, which the board doesn't show.
pub fn errands_of(beach: Beach) -> List<Errand?> {
  beach.state.guards.map(guard => if guard.duty is :walking(_, errand) { errand } else { none })
}
