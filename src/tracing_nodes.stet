// Relates the nodes and links of any trace to the graph that it was made from. The claims spell
// these out for themselves, so that a slip here can't change what they say.
part of tracing

pub fn Trace.graph_node(self, node: Size) -> Node { @nodes.key_at(node).0 }

// The edge that one of a node's links stands for.
pub fn Trace.edge_of(self, paths: Graph, node: Size, link: Link) -> read Edge {
  paths.edges[@graph_node(node)][link.edge]
}

// Whether an access at a node is to the object that's being traced.
pub fn Trace.is_own(self, node: Size, access: Access) -> Bool {
  @nodes.key_at(node).1.role(access.object) == :object
}

// Returns the nodes so that each comes after those that lead to it, unless that's round a loop.
pub fn Trace.forward_order(self) -> List<Size> {
  var finished = List<Size>(), seen = Set<Size>(), path: List<(Size, Size)> = [(0, 0)]
  seen.add(0)
  while path.pop() is some((node, next)) {
    link = @links[node].get(next) else {
      finished.push(node)
      continue
    }

    path.push((node, next + 1))
    if seen.add(link.to) { path.push((link.to, 0)) }
  }

  finished.reversed()
}
