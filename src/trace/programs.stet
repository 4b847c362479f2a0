// Runs each script as a program of its own, since any of them may be started by itself. The modules
// that programs import are only run once, so what each does to those is set aside when it ends.
part of tracer

fn Tracer.run_programs(edit self) {
  sharers = List.filled_by(@scripts.size, script => script).count(script => {
    if @earlier.imported.has(script) {
      @main_part(script) is some([_, ..])
    } else {
      @earlier.importers.has(script)
    }
  })

  var patches = List<Writes>()
  for script in 0..@scripts.size {
    mark = @mark()
    @run_program(script)
    if sharers > 1 {
      patches.push(
        @store.take_back(mark, slot => is_shared(slot, @earlier.imported, @imports.loads))
      )
    }

    @store.keep(mark)
  }

  // A callback may be run by any of the programs.
  for writes in patches { @merge(unknown, writes, Writes()) }
}

fn Tracer.run_program(edit self, script: Size) {
  if not @earlier.imported.has(script) {
    if not @imports.loaded.has(script) {
      @run_top_level(script, "__main__", copy @scripts[script].syntax.body)
    }

    return
  }

  @load(script)
  if @main_part(script) is some(block) and not block.is_empty() {
    @run_top_level(script, "__main__", block)
  }
}

// What an imported script only does as a program. It's none if that can't be kept apart.
fn Tracer.main_part(self, script: Size) -> Block? {
  if @earlier.imported.has(script) { @scripts[script].syntax.main_tests() } else { none }
}

// Runs an imported script's top level, if that hasn't begun yet.
fn Tracer.load(edit self, script: Size) {
  if @imports.loaded.has(script) { return }
  start = @mark()
  name = if @main_part(script) is none { "__main__" } else { "<imported>" }
  @run_top_level(script, name, copy @scripts[script].syntax.body)
  @imports.loads.push((start, @mark()))

  // It isn't loaded again, so it has to outlast a branch or a program that imported it.
  @store.keep(start)
}

fn Tracer.run_top_level(edit self, script: Size, name: Str, block: Block) {
  @imports.loaded.add(script)
  (outer, steps) = (@context, @steps)
  @steps = 0
  @context = Context { scope: script }
  @assign_variable("__name__", @terms.constant(:text(name)))
  @run_block(block)
  @context = outer
  @steps = steps
}

// Whether a slot is an imported script's, or was made while one was loaded.
fn is_shared(slot: Slot, imported: Set<Size>, loads: [(Mark, Mark)]) -> Bool {
  (slot is :variable(scope, _) and imported.has(scope))
    or loads.any(((start, end)) => start.precedes(slot) and not end.precedes(slot))
}
