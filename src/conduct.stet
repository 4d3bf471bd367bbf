// Works out what a method does to its object's modes, interlocks and switches.
import ./contents { Content, Possible, State }
import ./contracts { Catalog, Request }
import ./graph { Outcome }
import ./holders { Role }
import ./program { Program }
import ./syntax { Constant }
import ./trace { Survey, Trace }
import ./uses
import ./walk { Course, Start, Walk }

pub data Conduct {
  // Each attribute that it tests, with the constants that it's compared with
  compared: Map<Text, List<Constant>> = Map(),
  // What each way of ending may leave in the attributes that it changes or tests
  endings: Map<(Outcome, Role?), State> = Map(),
  unsettles: Set<Text> = Set(),  // The attributes that may go on changing after it has returned
  takes: List<Size> = [],        // The parameters whose values make a difference
}

pub fn of_method(
  program: Program,
  request: Request,
  survey: Survey,
  draft: Trace,
  edit catalog: Catalog,
) -> Conduct {
  followed = catalog.modes_of(program, request.class)
  var conduct = Conduct {}
  if not draft.losses.is_empty() { conduct.unsettles.extend(followed.all()) }
  var touched = draft.attributes().keys().filter(name => followed.has(name))
  if touched.is_empty() and draft.calls.is_empty() { return conduct }

  found = uses.of_method(program, request.class, survey.paths)
  for name, constants in found.tested {
    if followed.has(name) { conduct.compared[name] = constants.keys() }
  }

  for _, (called, _) in draft.calls {
    for name, constants in catalog.conduct_of(program, called)?.compared else Map() {
      conduct.compared.get_or_insert(name, []).extend(constants)
    }
  }

  for name in conduct.compared.keys() { touched.push_unique(name) }
  conduct.takes = found.deciding.keys()
  for name in touched {
    for source in found.given.get(name) else Set() {
      if source is :parameter(index) { conduct.takes.push_unique(index) }
    }
  }

  course = Course(program, request.class, followed, survey, draft, is_in_script: false)
  start = Start { state: Map.of(touched, name => (name, as_old(conduct.cases(name)))) }
  conduct.add_endings(course, start, course.walk(start, edit catalog))
  conduct
}

// The sets of an attribute's values that the method can tell apart.
pub fn Conduct.cases(self, attribute: Str) -> List<Content> {
  contents.cases_for(@compared.get(attribute) else [])
}

fn as_old(cases: [Content]) -> List<Possible> {
  cases.map(content => Possible { content, is_old: true })
}

fn Conduct.add_endings(edit self, course: Course, start: Start, walk: Walk) {
  for node in 0..course.trace.nodes.size {
    (at, holders) = course.trace.nodes.key_at(node)
    outcome = Outcome.all.first_where(outcome => outcome.node() == at) else continue
    state = walk.state_at(node) else continue
    @unsettles.add_all(walk.unsteady_at(node))
    @endings[(outcome, holders.role(graph.result_variable))] = state.filter(
      (name, left) => left.size != start.state[name].size
        or not left.all(possible => start.state[name].has(possible))
    )
  }
}
