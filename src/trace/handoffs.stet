// Follows the calls that a thread, a timer, an executor or a partial makes for a script.
part of tracer

// A function and the arguments that it's to be given.
type Handoff { place: Place, callee: TermId, arguments: Arguments, progress: Progress = :uncalled }

type Progress = uncalled | unstarted | running(Context, List<Effect>) | done

// A position in the tracer's handoffs.
type HandoffId = Size

fn Tracer.add_handoff(edit self, span: Span, callee: TermId, arguments: Arguments) -> HandoffId {
  if @callback_start is not none and @function_name(callee) is some(name) {
    @found.handed_on.add(name)
  }

  @handoffs.push(Handoff { place: Place { script: @script(), span }, callee, arguments })

  @handoffs.size - 1
}

fn Tracer.function_name(self, callee: TermId) -> Text? {
  (:function(closure) | :method(closure, _)) = try @object(callee) else return none
  @function(closure.definition).name
}

// For a call such as `partial(function, *arguments, **keywords)`.
fn Tracer.hand_on_rest(edit self, span: Span, arguments: Arguments) -> HandoffId? {
  callee = try arguments.positional.first()
  @add_handoff(span, callee, Arguments { ..arguments, positional: arguments.positional[1..] })
}

fn Tracer.call_handoff(edit self, span: Span, id: HandoffId, more: Arguments) -> TermId {
  @handoffs[id].progress = :done
  @call(span, @handoffs[id].callee, @handoffs[id].arguments.joined(more))
}

// Follows the handoffs that no script was seen to call, such as a partial that's given to a button.
// A function may hand itself on again, so each place in the scripts only gets one turn.
fn Tracer.resume_handoffs(edit self) {
  var due = Map<Place, List<HandoffId>>()
  for id, handoff in @handoffs {
    if not @resumed.has(handoff.place) { due.get_or_insert(handoff.place, []).push(id) }
  }

  for place, ids in due {
    @steps = 0
    for id in ids { @resume(place, id) }
  }
}

fn Tracer.resume(edit self, place: Place, id: HandoffId) {
  @context = Context { scope: place.script }
  match @handoffs[id].progress {
    :uncalled => @run_callback(tracer => {
      _ = tracer.call_handoff(place.span, id, Arguments.unknown([]))
    })
    :unstarted => @run_callback(tracer => { _ = tracer.call_handoff(place.span, id, Arguments {}) })
    :running(context, effects) => @follow_late(id, context, effects)
    :done => return
  }

  @resumed.add(place)
}
