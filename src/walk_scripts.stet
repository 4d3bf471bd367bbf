// Finds the variables of a script that matter to the objects of one class, and what they have.
part of walk

// `known` has what they have at each node of the graph, apart from what an object gives them.
pub type ScriptVariables {
  pub readonly wanted: Frozen<Set<Variable>>,
  known: List<Variables?> = [],
}

pub fn ScriptVariables.new(
  program: Program,
  class: ClassId,
  survey: Survey,
  edit catalog: Catalog,
) -> ScriptVariables {
  wanted = wanted_in(
    survey.paths,
    program.class(class),
    catalog.modes_of(program, class),
    is_in_script: true,
  )
  script = ScriptVariables { wanted: Frozen.of(wanted) }
  if script.wanted.is_empty() { return script }

  outline = tracing.outline_of(survey.paths)
  course = Course(program, class, Frozen.of(ClassModes {}), survey, outline, script.wanted)
  start = Start { state: Map() }
  ScriptVariables {
    ..script,
    known: course.walk(start, edit catalog).facts.map(facts => facts?.variables),
  }
}

pub fn ScriptVariables.at(self, node: Node) -> Variables {
  if @wanted.is_empty() { return Frozen.of(Map()) }
  @known[node] else panic("a script's variables rule out no path")
}

// Those that may be copies of a followed attribute, and whatever may be compared with one, assigned
// to one or passed to a method. In a method, whatever is tested counts too.
fn wanted_in(
  paths: graph.Graph,
  class: program.Class,
  class_modes: ClassModes,
  is_in_script: Bool,
) -> Set<Variable> {
  var sources = Map<Variable, List<Variable>>(), targets = Map<Variable, List<Variable>>()
  var copies = Set<Variable>(), given = Set<Variable>(), compared = List<(Variable, Variable)>()
  for edges in paths.edges {
    for edge in edges {
      if not is_in_script
          and edge.operation.answer() is not none
          and edge.operation is not :access(_) {
        given.extend(liveness.read_by(edge.operation))
      }

      match edge.operation {
        :assign(variable, :held(source)) | :draw(variable, source, _) => {
          sources.get_or_insert(variable, []).push(source)
          targets.get_or_insert(source, []).push(variable)
        }
        :compares(graph.Comparison { variable, against: :variable(other, _), .. }) =>
          compared.push((variable, other))
        :access(access)
            if class_modes.has(access.attribute) or class.methods.has(access.attribute) => {
          given.extend(liveness.variables_in(access.values()))
          if access.action is :keep(keep) { copies.add(keep.result) }
        }
        else => {}
      }
    }
  }

  copies = reached_from(copies, targets)
  for (first, second) in compared {
    if copies.has(first) or copies.has(second) { given.extend([first, second]) }
  }

  // A copy may be assigned something else as well.
  given.add_all(copies)
  reached_from(given, sources)
}
