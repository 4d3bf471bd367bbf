// Finds the values by which a method refuses to go on, by walking it once from each.
part of conduct

// A test has this answer for these values, and the method may then refuse because of it.
type Blame {
  reading: Reading,
  values: List<Possible>,
  is_about_level: Bool = false,  // Only the attribute's level is followed there, as for any need.
  is_only_way: Bool = false,     // No value has the other answer, and this one raises at once.
}

// The nodes where an attribute is tested for at most `level`, and is as the caller left it.
type LevelTests { attribute: Text, level: Level, nodes: Set<Node> }

// Whether a walk goes on from a link to where the method refuses because of its answer.
fn Study.leads_to_refusal(self, walk: Walk, node: Size, link: Link) -> Bool {
  answer = @course.edge(node, link).operation.answer() else return false
  ends = @dealings.refusing.get((@course.trace.graph_node(node), answer)) else return false
  var nodes = Set.of([link.to]), next = 0
  while next < nodes.size {
    from = copy nodes.key_at(next)
    next += 1
    if ends.has(@course.trace.graph_node(from)) { return true }
    for index, onward in @course.trace.links[from] {
      if walk.passages[from][index] != :shut { nodes.add(onward.to) }
    }
  }

  false
}

fn Study.blames(self, walk: Walk, edit catalog: Catalog) -> List<Blame> {
  var found = List<Blame>()
  for node, links in @course.trace.links {
    for index, link in links {
      if walk.passages[node][index] != :open { continue }
      answer = @course.edge(node, link).operation.answer() else continue
      if not @dealings.refusing.has((@course.trace.graph_node(node), answer)) { continue }
      (reading, values, is_comparison) = walk.tested_on(node, link) else continue
      if values.is_empty() or not @leads_to_refusal(walk, node, link) { continue }

      is_about_level = @is_about_level(reading.attribute, is_comparison, answer)
      is_only_way = @course.survey.is_doomed[@course.trace.graph_node(link.to)]
        and every other in 0..links.size {
          other == index
            or @course.edge(node, links[other]).is_error
            or walk.passages[node][other] != :open
        }

      found.push(Blame { reading, values, is_about_level, is_only_way })
    }
  }

  for node, call in @course.trace.calls {
    (called, state) =
      (walk.conduct_at(node, edit catalog) else continue, walk.state_at(node) else continue)
    for refusal in called.refusals {
      reading = Reading {
        attribute: refusal.attribute,
        place: call.access.place,
        follows_store: false,
        is_delayed: false,
      }

      found.push(Blame { reading, values: refusal.hits(state.get(refusal.attribute) else []) })
    }
  }

  found
}

fn Study.is_about_level(self, attribute: Str, is_comparison: Bool, answer: Bool) -> Bool {
  not @course.class_modes.modes.has(attribute)
    and (is_comparison or not answer or not @course.class_modes.interlocks.has(attribute))
}

// These count even if what they refuse can't arrive yet.
fn Study.delayed_guards_in(self, walk: Walk) -> delays.Guards {
  var guards = Map<Node, Text>()
  for node, links in @course.trace.links {
    for link in links {
      answer = @course.edge(node, link).operation.answer() else continue
      if not @dealings.refusing.has((@course.trace.graph_node(node), answer)) { continue }
      (reading, _, is_comparison) = walk.tested_on(node, link) else continue
      if reading.is_delayed and not @is_about_level(reading.attribute, is_comparison, answer) {
        guards[@course.trace.graph_node(node)] = reading.attribute
      }
    }
  }

  guards
}

fn Study.level_tests(self) -> List<LevelTests> {
  var tests = Map<Text, List<(Size, Level)>>()
  for node, links in @course.trace.links {
    for link in links {
      if @course.edge(node, link).operation is :access(access)
          and access.outcome == :failed
          and access.action is :test(test)
          and test.ask.among is none
          and link.ending is none
          and @course.trace.is_own(node, access) {
        tests.get_or_insert(access.attribute, []).push((node, test.ask.level))
      }
    }
  }

  tests.map((attribute, places) => {
    changes = @course.trace.changes_at(attribute)
    var found = LevelTests { attribute, level: :missing, nodes: Set() }
    for (node, level) in places {
      if levels.is_spoiled(changes[node], level) { continue }
      found.level = levels.better(found.level, level)
      found.nodes.add(@course.trace.graph_node(node))
    }

    found
  })
}

// What a method refuses. The first three are as in a Conduct.
type Refused {
  refusals: List<Refusal> = [],
  doubts: Set<Text> = Set(),
  unknown_modes: Set<Text> = Set(),
  faults: List<Fault> = [],
}

// `needs` has the levels that the method needs.
fn Study.refused(self, take start: Start, needs: Levels, edit catalog: Catalog) -> Refused {
  if @dealings.refusing.is_empty() and @course.trace.calls.is_empty() { return Refused {} }

  // A test for what it needs anyway is taken to pass.
  var optional = List<LevelTests>()
  for tests in @level_tests() {
    if level_of(needs, tests.attribute).meets(tests.level) {
      start.passing.add_all(tests.nodes)
    } else {
      optional.push(tests)
    }
  }

  walk = @course.walk(start, edit catalog)
  var found = Refused { unknown_modes: @unknown_modes(walk) }, suspects = Set<Text>()
  for blame in @blames(walk, edit catalog) {
    name = blame.reading.attribute
    if blame.is_about_level { continue }
    if blame.values.any(possible => possible.is_old) { suspects.add(name) }

    // A method may check what it has just assigned, unless that can only fail.
    if blame.reading.follows_store and not blame.is_only_way { continue }
    assigned = blame.values.filter(
      possible => not possible.is_old
        and possible.odds != :unlikely
        and possible.content.level().meets(level_of(needs, name))
    )

    is_mode = @course.class_modes.modes.has(name)
    if assigned.any(
      possible => possible.odds == :sure or (not is_mode and possible.content.level() == :filled)
    ) {
      found.faults.push_unique(Fault {
        attribute: name,
        place: blame.reading.place,
        is_refusal: true,
      })
    } else if is_mode and not assigned.is_empty() {
      found.doubts.add(name)
    }
  }

  for node, _ in @course.trace.calls {
    called = walk.conduct_at(node, edit catalog) else continue
    found.doubts.add_all(called.doubts)
    found.unknown_modes.add_all(called.unknown_modes)
  }

  for name in suspects.keys().sorted() {
    others = optional.filter(tests => tests.attribute != name)
    refused = @refused_values(name, start, others, edit catalog)
    found.refusals.append(@refusals_of(name, refused, level_of(needs, name)))
  }

  found
}

// The attributes of the unseen guards by which a walk may be refused.
fn Study.unknown_modes(self, walk: Walk) -> Set<Text> {
  var found = Set<Text>()
  for node, links in @course.trace.links {
    for guard in @dealings.unseen_guards {
      if guard.node == @course.trace.graph_node(node) and any index, link in links {
        walk.passages[node][index] != :shut and @leads_to_refusal(walk, node, link)
      } {
        found.add(guard.attribute)
      }
    }
  }

  found
}

// Returns the start for a walk in which an attribute has just the values of one case.
fn Study.start_from(self, take start: Start, attribute: Str, case: Content) -> Start {
  start.state.retain((name, _) => @kept.has(name))
  start.state[attribute] = as_old([case])
  start.focus = attribute
  start
}

fn Study.refused_in(self, start: Start, edit catalog: Catalog) -> List<Content> {
  var found = List<Content>()
  for blame in @blames(@course.walk(start, edit catalog), edit catalog) {
    if start.focus != blame.reading.attribute or blame.is_about_level { continue }
    for possible in blame.values {
      if possible.is_old { found.push_unique(possible.content) }
    }
  }

  found
}

// Returns each refused value, with any level of another attribute that keeps it from being refused.
fn Study.refused_values(
  self,
  attribute: Str,
  start: Start,
  optional: [LevelTests],
  edit catalog: Catalog,
) -> List<(Content, (Text, Level)?)> {
  var found = List<(Content, (Text, Level)?)>()
  for case in @dealings.cases(attribute).filter(case => case.level() != :missing) {
    from = @start_from(copy start, attribute, case)
    refused = @refused_in(from, edit catalog)
    excuse = if refused.is_empty() or not @is_excused(from, optional, edit catalog) {
      none
    } else {
      optional.first_where(tests => @is_excused(from, [tests], edit catalog))
    }

    for content in refused {
      found.push((content, excuse.map(tests => (tests.attribute, tests.level))))
    }
  }

  found
}

fn Study.is_excused(self, take start: Start, passed: [LevelTests], edit catalog: Catalog) -> Bool {
  for tests in passed { start.passing.add_all(tests.nodes) }
  not passed.is_empty() and @refused_in(start, edit catalog).is_empty()
}

// What's below the level that's `needed` is already reported as lacking.
fn Study.refusals_of(
  self,
  attribute: Str,
  refused: [(Content, (Text, Level)?)],
  needed: Level,
) -> List<Refusal> {
  all = refused.map(((content, _)) => content)
  named = @course.program.without_equals(@dealings.compared.get(attribute) else [])
  var accepted = Set.of(named + [contents.nothing])
    .keys()
    .filter(constant => constant.level.meets(needed) and not all.has(:one(constant)))
  is_mode = @course.class_modes.modes.has(attribute)
  refuses_others = all.any(content => content is :others(:filled, _))
  wanted: Wanted = if is_mode and refuses_others and accepted.is_empty() {
    :no_value
  } else if not is_mode
      or (refuses_others and accepted.all(constant => not constant.level.meets(:empty))) {
    :clear
  } else if refuses_others {
    :one_of(accepted.map(constant => constant.text).sorted())
  } else {
    listed = Set.of(named + [contents.nothing]).keys()
    :none_of(
      listed
        .filter(constant => constant.level.meets(needed) and all.has(:one(constant)))
        .map(constant => constant.text)
        .sorted()
    )
  }

  var refusals = Map<(Text, Level)?, Refusal>()
  for (content, unless) in refused {
    if not content.level().meets(needed) { continue }
    refusals.get_or_insert(unless, Refusal { attribute, refused: [], wanted, unless }).refused
      .push(content)
  }

  refusals.values()
}
