// Shares guards among places that each need one, such as empty towers or the gaps in a rescue's
// party. If each place in turn takes a guard whom the others can do without, where there is one,
// then as many places get a guard as possible.

import graph
import ./state { GuardId, State }

// The guards who could take one place.
pub type Place = List<GuardId>

// The guards without any one of whom fewer of these places could be taken.
pub fn indispensable(state: State, places: [Place]) -> List<GuardId> {
  if places.is_empty() { return [] }

  // One unit may flow from the source to each guard, and on through a place to the sink.
  first_place = state.guards.size
  source = first_place + places.size
  sink = source + 1
  var edges: List<(Int, Int)> = state.guard_ids().map(id => (source, Int(id)))
  for at, place in places {
    for id in place { edges.push((id, first_place + at)) }
    edges.push((first_place + at, sink))
  }

  network = graph.Network.from_edges(sink + 1, edges) else panic("a beach fits in a network")
  flow = network.max_flow(source, sink, List.filled(edges.size, u32(1)))

  // More could still flow to a guard who has no place, or whom one with no place could free.
  state.guard_ids().filter(id => not flow.is_source_side[id])
}
