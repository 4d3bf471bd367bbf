// Finds a class's optional settings. The constructor stores one from an argument whose default is
// None, and no other method assigns it, unless from such an argument too.
import ./chains { reached_from }
import ./graph { Variable }
import ./lower
import ./program { ClassId, Program }

pub fn of_class(program: Program, id: ClassId) -> Set<Text> {
  var stored = Set<Text>()
  (paths, arguments) = lower.constructor_graph(program, id) else return stored

  // An argument may be passed to a base class's constructor or a helper before it's stored.
  var takers = Map<Variable, List<Variable>>(), writes = List<(Text, Variable)>()
  for edges in paths.edges {
    for edge in edges {
      if edge.operation is :assign(taker, :held(source)) {
        takers.get_or_insert(source, []).push(taker)
      } else if edge.operation is :access(access)
          and access.object == graph.self_variable
          and access.action is :write(:held(source)) {
        writes.push((access.attribute, source))
      }
    }
  }

  holders = reached_from(Set.of(arguments), takers)
  for (attribute, source) in writes {
    if holders.has(source) { stored.add(attribute) }
  }

  stored.difference(program.class(id).reassigned)
}
