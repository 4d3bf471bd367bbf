// What the guide says of modes and interlocks.
part of guide

fn as_need(wanted: Wanted) -> Text {
  match wanted {
    :clear => " clear"
    :no_value => ""
    :one_of(values) => " = {values.join(" or ")}"
    :none_of(values) => " != {values.join(" or ")}"
  }
}

// Whether a call may assign a value that's refused, however it ends.
fn upsets(call: Offer, refusal: Refusal) -> Bool {
  call.contract.conduct.endings.any((_, left) => refusal.is_upset_by(left))
}

// Those of the values that a call may leave which it does if it isn't premature.
fn outcomes(call: Contract, attribute: Str, left: [Possible]) -> List<Possible> {
  needed = level_of(call.needs, attribute)
  left.filter(
    possible => possible.odds != :unlikely
      and (not possible.is_old or possible.content.level().meets(needed))
  )
}

// The calls that are sure to assign an accepted value, unless they find one.
fn Page.calls_that_suit(self, refusal: Refusal, needed: Level) -> List<Text> {
  var calls = List<Text>()
  for index, call in @planner.calls {
    left = @left_by_calls[index].get(refusal.attribute) else continue
    values = outcomes(call.contract, refusal.attribute, left)
    has_spare_constant = any at, passed in call.passed {
      passed is :constant(_)
        and not call.contract.conduct.inputs.stores.has((at, refusal.attribute))
    }

    if not has_spare_constant
        and values.any(possible => not possible.is_old)
        and values.all(possible => possible.content.level().meets(needed))
        and refusal.hits(values).is_empty() {
      calls.push(call.call)
    }
  }

  calls
}

// How a mode is listed under a verb, if it is. Its values are given if they're all known.
fn Page.mode_that(self, verb: Verb, mode: Str, values: [Possible], changes: [Change]) -> Text? {
  level = @set_level(mode)
  assigned = values.filter(possible => not possible.is_old).map(possible => possible.content)
  named = assigned.filter_map(
    content => if content is :one(constant) and constant.level.meets(level) {
      constant.text
    } else {
      none
    }
  )
  is_known = not named.is_empty()
    and assigned.all(content => content is :one(_) or content.level() == :missing)
  is_sure =
    values.all(possible => assigned.has(possible.content) and possible.content.level().meets(level))

  // It's still worth saying that a mode is sure to be set, if it might not have been.
  fills_in = not is_sure
    and is_done(:sets, changes, level)
    and (not level_of(@start, mode).meets(level) or @is_ever_cleared(mode, level))
  if not is_known or fills_in or verb is :resets | :may_reset {
    return if is_done(verb, changes, level) { mode } else { none }
  }

  if is_sure != (verb == :sets) { return none }
  "{mode} = {Set.of(named).keys().sorted().join(" or ")}"
}
