// Finds the calls that may be on an antenna that wasn't followed, such as one that was imported.
// All that's known of those is the method's name.
import ./contracts { Catalog, Contract }
import ./copies
import ./graph { Access, Gap, Node, Place, Variable }
import ./holders { Holders, Role }
import ./interface
import ./library_objects
import ./modes { ClassModes }
import ./program { ClassId, Program }
import ./records
import ./sources { Question }
import ./tracing { Site, Survey, Trace }

// The methods that can be premature or make a later call so, and the attributes that they need.
pub data Watched {
  methods: Set<Text> = Set(),
  attributes: Set<Text> = Set(),
  modes: Set<Text> = Set(),  // Any value may spoil these, which include the interlocks.
  // Such properties, and what such a `with` calls first. These are too common to list for any
  // object.
  on_imports: Set<Text> = Set(),
}

pub fn watched_names(program: Program, edit catalog: Catalog) -> Watched {
  var watched = Watched {}
  for class in program.classes.keys() {
    class_modes = catalog.modes_of(program, class)
    for method in interface.of_class(program, class, edit catalog).methods {
      may_refuse_values = class_modes.deciding.has(method.request.function)
      if method.is_property
          or not (may_refuse_values or affects_order(method.contract, class_modes)) {
        continue
      }

      watched.methods.add(method.name)
      needed = method.contract.needs.keys()
      watched.attributes.extend(needed)
      watched.modes.extend(needed.filter(name => class_modes.may_refuse(name)))
      watched.modes.extend(method.contract.conduct.refusable())
    }

    known = program.class(class)
    for table in [known.methods, known.setters, known.deleters] {
      for name, function in table {
        is_property =
          known.methods.get(name) is some(getter) and program.function(getter).kind == :property
        listed = if is_property { name } else { start_of_with(name) else continue }
        if class_modes.deciding.has(function)
            or affects_order(catalog.contract_of_any_call(program, class, function), class_modes) {
          watched.on_imports.add(listed)
        }
      }
    }
  }

  watched
}

table start_of_with(method: Str) -> Str? {
  "__enter__" or "__exit__"   => "__enter__"
  "__aenter__" or "__aexit__" => "__aenter__"
  else                        => none
}

fn affects_order(contract: Contract, class_modes: ClassModes) -> Bool {
  not contract.needs.is_empty()
    or not contract.faults.is_empty()
    or not contract.conduct.refusable().is_empty()
    or contract.endings.any(ending => class_modes.may_be_upset_by(ending.effect))
}

// `accessed_at` has the nodes where some followed object is the one that's accessed. Another path
// may still bring an unknown one there. `gives_itself_at` is as in a Trace.
pub fn gaps(
  survey: Survey,
  accessed_at: Set<Node>,
  gives_itself_at: Set<Node>,
  watched: Watched,
) -> List<Gap> {
  var found = List<(library_objects.Question, Gap)>()
  var doubts = Map<Question, (library_objects.Question, Gap)>()
  imported = sources.of_imported_objects(survey.paths)
  for node in survey.paths.reachable_nodes() {
    for edge in survey.paths.edges[node] {
      :access(access) = edge.operation else continue
      is_on_import = imported.has(access.object) and watched.has_on_imports(access)
      if not (is_on_import or watched.has(access, survey, node)) { continue }
      gap = gap_at(access.place, access.attribute)
      object = library_objects.question_about(access, node, survey.paths, accessed_at.has(node))
      if accessed_at.has(node) {
        doubts[Question { node, variable: access.object }] = (object, gap)
      } else {
        found.push((object, gap))
      }
    }
  }

  unknown = sources.of_unknown_objects(survey.paths, gives_itself_at, doubts.keys())
  found.append(doubts.filter((question, _) => unknown.has(question)).values())
  harmless =
    library_objects.among(found.map(((object, _)) => object), survey.paths, gives_itself_at)
  found.filter_map(((object, gap)) => if harmless.has(object) { none } else { gap })
}

fn Watched.has(self, access: Access, survey: Survey, node: Node) -> Bool {
  if access.object == graph.self_variable { return false }

  match access.action {
    :call(_) => @methods.has(access.attribute)
    :write(value) => @modes.has(access.attribute)
      or (@attributes.has(access.attribute)
        and survey.values.range(node, value) != graph.exactly(:filled))
    :delete => @attributes.has(access.attribute)
    :read(_) | :keep(_) | :test(_) | :resize(_) | :rule_out(_) => false
  }
}

// A method that's taken may be called by anything.
fn Watched.has_on_imports(self, access: Access) -> Bool {
  @on_imports.has(access.attribute)
    or (access.action is :read(_) | :keep(_) and @methods.has(access.attribute))
}

fn gap_at(place: Place, name: Str) -> Gap {
  Gap { place, reason: "it isn't known which object {name} belongs to" }
}

// A callback may run at any time, so a variable from outside it may have any object that it's ever
// assigned. Nothing is known of that object's state, so all that the callback does with it is
// listed.
pub fn gaps_in_callbacks(
  program: Program,
  class: ClassId,
  is_record: Bool,
  survey: Survey,
  held_by: Set<(Variable, Role)>,
  edit catalog: Catalog,
) -> List<Gap> {
  var found = List<Gap>()
  for start in starts_in_callbacks(survey, held_by) {
    trace = tracing.of_object(program, class, survey, start, edit catalog)
    record: records.Needs? = if is_record { records.Needs {} } else { none }
    found.extend(records.gaps_that_matter(program, trace, record, edit catalog))
    sites = sites_that_matter(trace, catalog.modes_of(program, class))
    found.extend(sites.map(site => gap_at(site.place, site.name)))
  }

  found
}

fn starts_in_callbacks(survey: Survey, held_by: Set<(Variable, Role)>) -> List<(Node, Holders)> {
  var starts = List<(Node, Holders)>()
  for start in survey.paths.callback_starts {
    for variable in survey.values.live_at(start) {
      namesakes = survey.paths.globals.get(variable) else continue
      meanings = copy namesakes + [variable]
      for role in Role.all.filter(role => meanings.any(meant => held_by.has((meant, role)))) {
        starts.push((start, Holders(variable, role)))
      }
    }
  }

  starts
}

// The attributes of a script's object that a callback may assign.
pub fn changed_in_callbacks(
  program: Program,
  class: ClassId,
  survey: Survey,
  object: Trace,
  edit catalog: Catalog,
) -> Set<Text> {
  var changed = Set<Text>()
  for start in starts_in_callbacks(survey, object.held_by) {
    trace = tracing.of_object(program, class, survey, start, edit catalog)
    if is_handed_on(trace, survey) { return Set.of(catalog.modes_of(program, class).all()) }

    changed.add_all(copies.replaced_in(trace))
    for _, call in trace.calls {
      changed.add_all(catalog.conduct_of(program, call.request)?.unsettles else Set())
    }
  }

  changed
}

// A decorator that only decides when the function runs doesn't get the object itself.
fn is_handed_on(trace: Trace, survey: Survey) -> Bool {
  trace.losses.any(((node, _)) => {
    edges = survey.paths.edges[trace.graph_node(node)]
    not edges.all(edge => edge.operation is :entrust(_, _))
  })
}

// The calls that may be premature, and whatever may clear an attribute or change a mode.
fn sites_that_matter(trace: Trace, class_modes: ClassModes) -> List<Site> {
  var sites = trace.demands
    .filter(
      demand => demand.site.is_call
        and not (demand.needs.is_empty() and demand.faults.is_empty() and demand.modes.is_empty())
    )
    .map(demand => demand.site)
  for links in trace.links {
    for link in links {
      if link.site is some(site) and class_modes.may_be_upset_by(link.effect) { sites.push(site) }
    }
  }

  sites
}
