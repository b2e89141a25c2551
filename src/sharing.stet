// Shares guards among openings that each need one, such as empty towers or the gaps in a rescue's
// party. If each opening in turn takes a guard whom the others can do without, where there is one,
// then as many openings get a guard as possible.

import graph
import ./state { GuardId, State }

// The guards who could take one opening.
pub type Candidates = List<GuardId>

// The guards without any one of whom fewer of these openings could be taken.
pub fn indispensable(state: State, openings: [Candidates]) -> List<GuardId> {
  if openings.is_empty() { return [] }

  // One unit may flow from the source to each guard, and on through an opening to the sink.
  first_opening = state.guards.size
  source = first_opening + openings.size
  sink = source + 1
  var edges: List<(Int, Int)> = state.guard_ids().map(id => (source, Int(id)))
  for at, candidates in openings {
    for id in candidates { edges.push((id, first_opening + at)) }
    edges.push((first_opening + at, sink))
  }

  network = graph.Network.from_edges(sink + 1, edges) else panic("a beach fits in a network")
  flow = network.max_flow(source, sink, List.filled(edges.size, u32(1)))

  // More could still flow to a guard who has no opening, or whom such a guard could free.
  state.guard_ids().filter(id => not flow.is_source_side[id])
}
