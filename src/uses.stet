// Finds what a method tests, compares and stores, in whatever order its code runs.
import ./contents { Possible }
import ./graph { Graph, Node, Value, Variable }
import ./lower
import ./program { ClassId, Fixed, Program, Unseen }
import ./syntax { Constant, Relation }

// Where a value may come from. It's `unseen` if that's a name whose value isn't known.
pub type Source = own_object | attribute(Text) | fixed(Fixed) | unseen(Unseen) | parameter(Size)

// The test at a node may compare an attribute with a value from this source.
pub data Comparison { node: Node, attribute: Text, against: Source }

pub data Uses {
  // Each attribute that's tested, with the constants that it's compared with
  tested: Map<Text, Set<Constant>> = Map(),
  plain_tests: List<(Node, Text)> = [],  // Where one is tested, and not by a comparison
  comparisons: List<Comparison> = [],
  given: Map<Text, Set<Source>> = Map(),  // Each attribute that's assigned
  deciding: Set<Size> = Set(),            // The parameters that are tested, or passed to `self`
}

type Finder {
  program: read Program,
  class: ClassId,
  direct: Map<Variable, List<Source>> = Map(),
  // The variables that each is given, and whether it only gets their items
  copied: Map<Variable, List<(Variable, Bool)>> = Map(),
  known: Map<Variable, List<Source>> = Map(),
  uses: Uses = Uses {},
}

pub fn of_method(program: Program, class: ClassId, paths: Graph) -> Uses {
  var finder = Finder { program, class }
  finder.add(graph.self_variable, [:own_object])
  for index, variable in paths.parameters { finder.add(variable, [:parameter(index)]) }
  for variable, constant in paths.named { finder.add(variable, [:fixed(:one(constant))]) }
  for variable, why in paths.unseen { finder.add(variable, [:unseen(why)]) }
  for edges in paths.edges {
    for edge in edges {
      // `job and job.is_done()` only gives the job itself if that's false.
      if edge.truth != false
          or edge.operation is :assign(_, :known(graph.Range { given: :one_of(_), .. })) {
        finder.note_assignment(edge.operation)
      }
    }
  }

  for node in paths.reachable_nodes() {
    for edge in paths.edges[node] { finder.note_use(node, edge.operation) }
  }

  finder.uses
}

fn Finder.add(edit self, variable: Variable, sources: [Source]) {
  if not sources.is_empty() { @direct.get_or_insert(variable, []).extend(sources) }
}

fn Finder.note_assignment(edit self, operation: graph.Operation) {
  match operation {
    :assign(variable, :held(source)) => @copied.get_or_insert(variable, []).push((source, false))
    :assign(variable, value) => @add(variable, @sources(value))
    :draw(item, list, _) | :unpack(item, list, _) =>
      @copied.get_or_insert(item, []).push((list, true))
    :access(access) if access.action is :keep(keep) and @may_be_own(access.object) =>
      @add(keep.result, @attribute(access.attribute))
    else => {}
  }
}

fn Finder.attribute(self, name: Str) -> List<Source> {
  if @program.unseen_in(@class, name) is some(why) { return [:attribute(name), :unseen(why)] }

  fixed = @program.class_constant(@class, name) else return [:attribute(name)]
  [:attribute(name), :fixed(fixed)]
}

fn Finder.sources(edit self, value: Value) -> List<Source> {
  match value {
    :held(variable) => {
      if not @known.has(variable) { @known[variable] = @sources_of(variable) }
      @known[variable]
    }
    :known(range) => match range.given {
      :unknown => []
      :one_of(values) => constants_among(values)
      :unseen(values, why) =>
        constants_among(values.filter(known => known.odds == :sure)) + [:unseen(why)]
      :group(constants) => [:fixed(:group(constants))]
      :attribute(reading) => @attribute(reading.attribute)
    }
  }
}

fn constants_among(values: [Possible]) -> List<Source> {
  values.filter_map(possible => if possible.content is :one(constant) {
    Source.fixed(:one(constant))
  } else {
    none
  })
}

fn Finder.sources_of(self, variable: Variable) -> List<Source> {
  var found = Set<Source>(), variables = Set.of([(variable, false)]), next = 0
  while next < variables.size {
    (holder, is_item) = copy variables.key_at(next)
    next += 1
    for source in @direct.get(holder) else [] {
      if not is_item or source is :unseen(_) {
        found.add(source)
      } else if source is :fixed(:group(constants)) {
        found.extend(constants.map(constant => Source.fixed(:one(constant))))
      }
    }

    for (other, takes_item) in @copied.get(holder) else [] {
      variables.add((other, is_item or takes_item))
    }
  }

  found.keys()
}

fn Finder.may_be_own(self, variable: Variable) -> Bool {
  variable == graph.self_variable or @sources_of(variable).has(:own_object)
}

fn Finder.note_use(edit self, node: Node, operation: graph.Operation) {
  match operation {
    :passes(variable, _, some(_)) => @note_test(@sources(:held(variable)), [], node)
    :compares(comparison) if comparison.answer => {
      sources = @sources(:held(comparison.variable))
      match comparison.against {
        :constants(constants) => @note_constants(node, sources, constants)
        :variable(variable, relation) => {
          others = @sources(:held(variable))
          @note_comparison(node, sources, others)
          if relation != :among { @note_comparison(node, others, sources) }
          @note_test(sources, @constants_passing(relation, others))
          @note_test(
            others,
            if relation == :among { [] } else { @constants_passing(relation, sources) },
          )
        }
      }
    }
    :access(access) if access.outcome == :passed and @may_be_own(access.object) =>
      @note_access(node, access)
    else => {}
  }
}

fn Finder.constants_passing(self, relation: Relation, sources: [Source]) -> List<Constant> {
  sources.flat_map(source => if source is :fixed(fixed) {
    lower.constants_passing(@program, relation, fixed) else []
  } else {
    []
  })
}

fn Finder.note_test(edit self, sources: [Source], constants: [Constant], plain_test: Node? = none) {
  for source in sources {
    if source is :parameter(index) { @uses.deciding.add(index) }
    :attribute(name) = source else continue
    @uses.tested.get_or_insert(name, Set()).extend(constants)
    if plain_test is some(node) { @uses.plain_tests.push((node, name)) }
  }
}

fn Finder.note_constants(edit self, node: Node, sources: [Source], constants: [Constant]) {
  @note_test(sources, constants)
  @note_comparison(node, sources, [:fixed(:group(copy constants))])
}

fn Finder.note_comparison(edit self, node: Node, sources: [Source], others: [Source]) {
  for source in sources {
    :attribute(attribute) = source else continue
    @uses.comparisons.extend(others.map(against => Comparison { node, attribute, against }))
  }
}

fn Finder.note_access(edit self, node: Node, access: graph.Access) {
  sources = access.values().flat_map(value => @sources(value))
  if @program.class(@class).methods.has(access.attribute) {
    return @note_test(sources.filter(source => source is :parameter(_)), [])
  }

  match access.action {
    :test(test) => if test.ask.among is some(constants) {
      @note_constants(node, [:attribute(access.attribute)], constants)
    } else {
      @note_test([:attribute(access.attribute)], [], node)
    }
    :write(_) => @uses.given.get_or_insert(access.attribute, Set()).extend(sources)
    else => {}
  }
}
