// Puts a copy of a function's paths at each call of it, so that each caller's state stays apart.
part of lower

// Helpers that call helpers can need a number of copies that's exponential. Once one outermost call
// has added this many nodes, its calls share the copies that there are, as recursive calls always
// do. A shared copy returns to all of its callers, which adds paths and never removes one.
const max_nodes_for_copies = 20_000

// With recursion, variables stay live across all of the copies, which makes each node cost more.
const max_nodes_with_recursion = 1_000

type Use { target: Target, test: Ask?, is_awaited: Bool, is_delayed: Bool }

// `ends` has a node for each Outcome.
type Copy { frame: Size, start: Node, ends: [Node; 3], is_finished: Bool = false }

// The call that all the code that's being copied is inside.
type OutermostCall { place: Place, first_node: Node, room: Int = max_nodes_for_copies }

fn Builder.inline(
  edit self,
  target: Target,
  arguments: Arguments,
  position: Position,
  question: Question?,
  is_awaited: Bool = true,
) -> Value {
  is_outermost = @outermost is none
  if is_outermost {
    @outermost = OutermostCall { place: @place(position), first_node: @graph.edges.size }
  }

  // A generator or a coroutine gives an object at once, whatever its body returns later.
  function = @program.function(target.function)
  is_deferred = is_lazy(function, is_awaited)
  asked = if is_deferred { none } else { question }
  copied = @copy_for(Use { target, test: asked?.ask, is_awaited, is_delayed: @is_delayed })
  if is_outermost {
    @outermost = none
    @copies.clear()
  }

  parameters = @program.passed_parameters(target.function)
  for value in arguments.left_over(parameters) {
    _ = @used(value, :hand_on)
    @escape(value, position, "the object is passed in *args or **kwargs, which isn't followed")
  }

  // A recursive call may overwrite any variable that's been made since its function began.
  if not copied.is_finished {
    for variable in @frames[copied.frame].result..@variable_count { @graph.unsteady.add(variable) }
  }

  for index, value in @noting_defaults(arguments, target.function) {
    variable = @frames[copied.frame].variables[parameters[index].name]

    // A recursive call shares its caller's variables, so it overwrites this one for both.
    if not copied.is_finished and value != :held(variable) {
      for lost in [value, :held(variable)] {
        @escape(lost, position, "a recursive call that changes objects isn't followed")
      }
    }

    @step(:assign(variable, value))
  }

  if function.rest is some(name) {
    variable = @frames[copied.frame].variables[name]
    rest = @noting_items(@rest_of(arguments, parameters), arguments, parameters)
    if copied.is_finished {
      @step(:assign(variable, rest))
    } else {
      @note_source(variable, @source_of(rest))
    }
  }

  @link(copied.start)
  value = @return_from(copied, asked)
  if not is_deferred { return value }

  @escape(value, position, "the object is what a generator or a task returns, which isn't followed")

  // A `@contextmanager` gives what it yields to the `as` of a `with`.
  @answer(
    if @is_in_script { usable_from(:ever(@frames[copied.frame].result)) } else { usable },
    question,
  )
}

fn Builder.return_from(edit self, copied: Copy, question: Question?) -> Value {
  stored = copy @frames[copied.frame].stored
  @frames[@frame].stored.add_all(stored)
  @at = copied.ends[Int(Outcome.raised)]
  @may_raise()
  if question is some(asked) {
    @at = copied.ends[Int(Outcome.failed)]
    @link(asked.fork.no)
    @at = copied.ends[Int(Outcome.passed)]
    @link(asked.fork.yes)
    return usable
  }

  returned = @new_variable()
  @at = copied.ends[Int(Outcome.passed)]
  @step(:assign(returned, :held(@frames[copied.frame].result)))
  :held(returned)
}

fn Builder.copy_for(edit self, use: Use) -> Copy {
  if @copies.get(use) is some(earlier) {
    edit call = @outermost else panic("copies are only made inside a call")
    if not earlier.is_finished { call.room = max_nodes_with_recursion }
    if not earlier.is_finished or @graph.edges.size - call.first_node > call.room {
      @shared_calls += 1
      return earlier
    }
  }

  (at, jumps, caller) = (copy @at, copy @jumps, copy @frame)
  @called.add(use.target.function)
  @open_frame(use.target, @new_variable(), use.test)
  var copied = Copy {
    frame: @frame,
    start: @new_node(),
    ends: [@new_node(), @new_node(), @new_node()],
  }

  @copies[use] = copied
  @at = copied.start
  @jumps = jumps_to(copied.ends)
  @run_body(@program.function(use.target.function), use.is_awaited)
  if use.test is none {
    @add_flag(Flag {
      variable: @frames[@frame].result,
      first: copied.start,
      end: copied.ends[Int(Outcome.passed)],
      sides: @frames[@frame].answers,
    })
  }

  (@at, @jumps, @frame) = (at, jumps, caller)
  copied.is_finished = true
  @copies[use] = copied
  copied
}

// Runs any one of the targets.
fn Builder.inline_any(
  edit self,
  targets: [Target],
  call: syntax.Call,
  question: Question?,
) -> Value {
  arguments = @arguments_of(call, is_followed: true)
  (start, end, returned) = (copy @at, @new_node(), @new_variable())
  for target in targets {
    @at = start
    value = @inline(target, arguments, call.position, question, call.is_awaited)
    if question is none { @link(end, :assign(returned, value)) }

    // What a plain function returns is awaited in its turn, and may be a task.
    if call.has_await and not @program.function(target.function).is_async {
      @note_replaceable(returned)
    }
  }

  @at = end
  :held(returned)
}
