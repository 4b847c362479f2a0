// Follows the calls that a thread, a timer, an executor or a partial makes for a script.
part of tracer

type Handoffs {
  all: List<Handoff> = [],
  given_away: Set<(Definition, ScopeId, TermId?)> = Set(),  // Each closure, and its `self`.
  resumed: Set<Place> = Set(),
}

// A function and the arguments that it's to be given.
type Handoff { place: Place, callee: TermId, arguments: Arguments, progress: Progress = :uncalled }

type Progress = uncalled | unstarted | running(Job) | done

// A position in the tracer's handoffs.
type HandoffId = Size

fn Tracer.add_handoff(edit self, span: Span, callee: TermId, arguments: Arguments) -> HandoffId {
  if @functions.callback_start is not none and @function_name(callee) is some(name) {
    @found.handed_on.add(name)
  }

  @handoffs.all.push(Handoff { place: Place { script: @script(), span }, callee, arguments })

  @handoffs.all.size - 1
}

fn Tracer.function_name(self, callee: TermId) -> Text? {
  (:function(closure) | :method(closure, _)) = try @object(callee) else return none
  @function(closure.definition).name
}

// For a call such as `partial(function, *arguments, **keywords)`.
fn Tracer.hand_on_rest(edit self, span: Span, arguments: Arguments) -> HandoffId? {
  callee = try arguments.positional.first()
  @add_handoff(span, callee, Arguments { ..arguments, positional: arguments.positional[1..] })
}

// Unknown code may run a function that it's given, as `root.after(1000, tick)` does. It may also
// hand it the values that follow, so any of those that's from the clock has a part in its
// arguments.
fn Tracer.give_away(edit self, span: Span, arguments: Arguments) {
  values = arguments.all()
  for at, value in values {
    if not @may_be_object(value, max_choice_depth) { continue }
    handed = arguments.positional[min(at + 1, arguments.positional.size)..]
      + ["args", "kwargs"].filter_map(name => arguments.keyword(name))
    source = @terms.opaque(handed.map(one => @terms.last_kept(one) else one))
    for callee in [value] + @options(value).map(option => option.value) {
      identity: (Definition, ScopeId, TermId?) = match @object(callee) {
        some(:function(closure)) if closure.class is none =>
          (closure.definition, closure.scope, none)
        some(:method(closure, receiver)) => (closure.definition, closure.scope, @holder(receiver))
        else => continue
      }

      if source == unknown and @handoffs.given_away.has(identity) { continue }
      @handoffs.given_away.add(identity)
      _ = @add_handoff(span, callee, Arguments { rest: [:several(source)] })
    }
  }
}

fn Tracer.call_handoff(edit self, span: Span, id: HandoffId, more: Arguments) -> TermId {
  @handoffs.all[id].progress = :done
  @call(span, @handoffs.all[id].callee, @handoffs.all[id].arguments.joined(more))
}

// Follows the handoffs that no script was seen to call, such as a partial that's given to a button.
// A function may hand itself on again, so each place in the scripts only gets one turn.
fn Tracer.resume_handoffs(edit self) {
  var due = Map<Place, List<HandoffId>>()
  for id, handoff in @handoffs.all {
    if not @handoffs.resumed.has(handoff.place) { due.get_or_insert(handoff.place, []).push(id) }
  }

  for place, ids in due {
    @steps = 0
    for id in ids { @resume(place, id) }
  }
}

fn Tracer.resume(edit self, place: Place, id: HandoffId) {
  @context = Context { scope: place.script }
  match @handoffs.all[id].progress {
    :uncalled => @run_callback(tracer => {
      _ = tracer.call_handoff(place.span, id, Arguments.unknown([]))
    })
    :unstarted => @run_callback(tracer => { _ = tracer.call_handoff(place.span, id, Arguments {}) })
    :running(job) => @follow_late(id, job)
    :done => return
  }

  @handoffs.resumed.add(place)
}
