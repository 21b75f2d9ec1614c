// Finds what depends on itself, among sessions or among forwards.
import graph

// Returns the groups of nodes that lead back to themselves, each in the order that they're reached.
pub fn find(links: graph.Graph) -> List<List<Int>> {
  components = links.strongly_connected_components()
  components.to_lists()
    .filter(members => links.is_on_cycle(components, Size(members[0])))
    .map(members => members.reversed())
}
