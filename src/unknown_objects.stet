// Finds the calls that may be on an antenna that wasn't followed, such as one that was imported.
// All that's known of those is the method's name.
import ./contracts { Catalog, Contract }
import ./graph { Gap, Node }
import ./interface
import ./program { Program }
import ./trace { Survey }

// The methods that can be premature or make a later call so, and the attributes that they need.
pub data Watched { methods: Set<Text> = Set(), attributes: Set<Text> = Set() }

pub fn watched_names(program: Program, edit catalog: Catalog) -> Watched {
  var watched = Watched {}
  for class in program.classes.keys() {
    for method in interface.of_class(program, class, edit catalog).methods {
      if method.is_property or not affects_order(method.contract) { continue }
      watched.methods.add(method.name)
      watched.attributes.extend(method.contract.needs.keys())
    }
  }

  watched
}

fn affects_order(contract: Contract) -> Bool {
  not contract.needs.is_empty()
    or not contract.faults.is_empty()
    or contract.endings.any(ending => contracts.may_clear(ending.effect))
}

// `accessed_at` has the nodes where some followed object is the one that's accessed.
pub fn gaps(survey: Survey, accessed_at: Set<Node>, watched: Watched) -> List<Gap> {
  var found = List<Gap>()
  for node in survey.paths.reachable_nodes().difference(accessed_at) {
    for edge in survey.paths.edges[node] {
      :access(access) = edge.operation else continue
      if access.object == graph.self_variable { continue }
      is_watched = match access.action {
        :call(_) => watched.methods.has(access.attribute)
        :write(value) => watched.attributes.has(access.attribute)
          and survey.values.range(node, value) != graph.exactly(:filled)
        :delete => watched.attributes.has(access.attribute)
        :read(_) | :keep(_) | :test(_) | :resize(_) => false
      }

      if is_watched {
        found.push(Gap {
          place: access.place,
          reason: "it isn't known which object {access.attribute} belongs to",
        })
      }
    }
  }

  found
}
