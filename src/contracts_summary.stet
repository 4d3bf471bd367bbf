// Sums up all the paths of a method's trace as a contract.
part of contracts

// Whether each path to a use finds the attribute good enough, if it started at `needed`. A path
// that has itself made it worse is listed as a fault, unless the method is checking its own work
// there.
pub spec fn provides_for(
  needed: Level,
  faults: [Fault],
  trace: Trace,
  demand: Demand,
  attribute: Str,
) -> Bool {
  every change: Change {
    if trace.may_make(attribute, demand.node, change) {
      change.apply(needed).meets(level_of(demand.needs, attribute))
        or (change is :becomes(_)
          and (demand.follows_store or is_blamed(faults, demand, attribute)))
    }
  }
}

spec fn is_blamed(faults: [Fault], demand: Demand, attribute: Str) -> Bool {
  any fault in faults {
    fault.attribute == attribute and fault.place == demand.site.place
  }
}

// Whether some path comes to a use at this level without having set the attribute, or tested it.
pub spec fn is_called_for(trace: Trace, attribute: Str, needed: Level) -> Bool {
  needed == :missing or any demand in trace.demands {
    level_of(demand.needs, attribute) == needed and any floor: Level {
      trace.may_make(attribute, demand.node, :at_least(floor)) and not floor.meets(needed)
    }
  }
}

// Whether a fault is that of a method that's called, or some path really has it.
pub spec fn is_real(fault: Fault, trace: Trace) -> Bool {
  any demand in trace.demands {
    demand.faults.has(fault)
      or (fault.place == demand.site.place and any level: Level {
        trace.may_make(fault.attribute, demand.node, :becomes(level))
          and not level.meets(level_of(demand.needs, fault.attribute))
      })
  }
}

// Whether the effect has what each path to a node does to the attribute, and makes up no change.
pub spec fn allows_for(effect: Effect, trace: Trace, node: Int, attribute: Str) -> Bool {
  changes = changes_to(effect, attribute)
  every change: Change {
    if trace.may_make(attribute, node, change) {
      includes(changes, change)
    } else {
      change == unchanged or not changes.has(change)
    }
  }
}

// **No use, on any path, is left out of the method's needs and faults.**
pub spec fn Contract.covers_uses(self, trace: Trace) -> Bool {
  every demand in trace.demands {
    every fault in demand.faults { @faults.has(fault) } and every attribute: Text {
      provides_for(level_of(@needs, attribute), @faults, trace, demand, attribute)
    }
  }
}

// **No path that ends is left out of the method's effects.**
pub spec fn Contract.covers_endings(self, trace: Trace) -> Bool {
  every node in 0..trace.nodes.size {
    every outcome: Outcome {
      if trace.nodes.key_at(node).0 == outcome.node() {
        any ending in @endings {
          ending.outcome == outcome
            and every attribute: Text { allows_for(ending.effect, trace, node, attribute) }
        }
      }
    }
  }
}

fn contract_of(trace: Trace, class: Class) -> Contract {
  claim result.covers_uses(trace) and result.covers_endings(trace)
  claim every attribute: Text {
    is_called_for(trace, attribute, level_of(result.needs, attribute))
  }

  claim every fault in result.faults { is_real(fault, trace) }
  claim every gap in trace.gaps { result.gaps.has(gap) }

  exits = exits_of(trace)
  var needs = Map<Text, Level>(), faults = faults_of_calls(trace.demands)
  var effects = List.filled(exits.size, Map<Text, List<Change>>())
  attributes = trace.attributes().keys()
  for done, attribute in attributes {
    invariant effects.size == exits.size
    invariant every fault in faults { is_real(fault, trace) }
    invariant every demand in trace.demands {
      every fault in demand.faults { faults.has(fault) }
    }

    invariant every name: Text { is_called_for(trace, name, level_of(needs, name)) }
    invariant every name in attributes[..done] {
      every demand in trace.demands {
        provides_for(level_of(needs, name), faults, trace, demand, name)
      }
    }

    invariant every name: Text {
      every index, exit in exits {
        if attributes[..done].has(name) {
          allows_for(effects[index], trace, exit.node, name)
        } else {
          not effects[index].has(name)
        }
      }
    }

    changes = trace.changes_at(attribute)
    needed = need_for(attribute, trace, changes, edit faults)
    if needed != :missing { needs[attribute] = needed }
    add_effects(edit effects, exits, attribute, changes, class.shown_by_test(attribute, needed))
  }

  prove every name: Text {
    every node: Int {
      every change: Change {
        if not attributes.has(name) and trace.may_make(name, node, change) { change == unchanged }
      }
    }
  } by {
    tracing.no_path_changes(trace, name)
  }

  endings = List.filled_by(exits.size, index => Ending {
    outcome: exits[index].outcome,
    returned: exits[index].returned,
    effect: effects[index],
  })

  Contract { needs, faults, endings, gaps: trace.gaps.keys(), handed_back: trace.handed_back }
}

// A node of a trace where the method ends.
data Exit { node: Size, outcome: Outcome, returned: Role? }

fn exits_of(trace: Trace) -> List<Exit> {
  claim every node in 0..trace.nodes.size {
    every outcome: Outcome {
      if trace.nodes.key_at(node).0 == outcome.node() {
        any exit in result { exit.node == node and exit.outcome == outcome }
      }
    }
  }

  var exits = List<Exit>()
  for node in 0..trace.nodes.size {
    (at, holders) = trace.nodes.key_at(node)
    outcome = Outcome.all.first_where(outcome => outcome.node() == at) else continue
    exits.push(Exit { node, outcome, returned: holders.role(graph.result_variable) })
  }

  exits
}

fn faults_of_calls(demands: [Demand]) -> List<Fault> {
  claim every demand in demands {
    every fault in demand.faults { result.has(fault) }
  }

  claim every fault in result {
    any demand in demands { demand.faults.has(fault) }
  }

  var faults = List<Fault>()
  for demand in demands {
    for fault in demand.faults { faults.push_unique(fault) }
  }

  faults
}

// Returns the level that the method needs an attribute at, and adds the places where it spoils it.
// `changes` has what it may have done to the attribute by each node.
fn need_for(
  attribute: Str,
  trace: Trace,
  changes: [List<Change>],
  edit faults: List<Fault>,
) -> Level {
  proved require every node, made in changes { trace.is_summed_up_by(attribute, node, made) }
  claim every demand in trace.demands { provides_for(result, faults, trace, demand, attribute) }

  claim is_called_for(trace, attribute, result)
  claim every fault in old faults { faults.has(fault) }
  claim every fault in faults { (old faults).has(fault) or is_real(fault, trace) }

  var worst = Level.missing
  for done, demand in trace.demands {
    invariant every earlier in trace.demands[..done] {
      provides_for(worst, faults, trace, earlier, attribute)
    }

    invariant is_called_for(trace, attribute, worst)
    invariant every fault in faults { (old faults).has(fault) or is_real(fault, trace) }

    needed = demand.needs.get(attribute) else continue
    made = changes[demand.node]
    worst = better(worst, levels.required_before(made, needed))
    is_checking_own_work =
      demand.follows_store and made.any(change => change is :becomes(level) and level.meets(needed))
    if levels.is_spoiled(made, needed) and not is_checking_own_work {
      faults.push_unique(Fault { attribute, place: demand.site.place })
    }
  }

  worst
}

// Adds the attribute to each exit's effect. `assumed` is the level that the method needs it at.
fn add_effects(
  edit effects: [Effect],
  exits: [Exit],
  attribute: Str,
  changes: [List<Change>],
  assumed: Level,
) {
  proved require effects.size == exits.size, every effect in effects { not effect.has(attribute) }
  claim every index, exit in exits {
    exit.node < changes.size
      and stands_for(changes_to(effects[index], attribute), changes[exit.node])
  }

  claim every index, effect in effects {
    every other: Text {
      other == attribute or effect.get(other) == (old effects)[index].get(other)
    }
  }

  for index, exit in exits {
    made = apart_from(assumed, changes[exit.node])
    if made != [unchanged] { effects[index][attribute] = made }
  }
}

spec fn stands_for(listed: [Change], made: [Change]) -> Bool {
  every change in made { includes(listed, change) }
    and every change in listed { change == unchanged or made.has(change) }
}

// Testing for what a method needs anyway doesn't supply it. If it did, a premature call would hide
// the next one.
fn apart_from(assumed: Level, changes: [Change]) -> List<Change> {
  claim stands_for(result, changes)

  made = changes.map(change => if change is :at_least(floor) and assumed.meets(floor) {
    unchanged
  } else {
    change
  })

  Set.of(made).keys()
}
