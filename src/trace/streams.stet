// Follows an open file. It's unknown data, but has a list of rows and a position in that.
part of tracer

fn Tracer.new_stream(edit self, rows: TermId) -> TermId {
  stream = @terms.identified(unknown)
  @files.streams[stream] = rows
  @move_to(stream, 0)
  stream
}

fn Tracer.move_to(edit self, stream: TermId, position: Int) {
  @write(:position(stream), @terms.constant(:int(position)))
}

fn Tracer.position(self, stream: TermId) -> TermId {
  @store.get(:position(stream)) else panic("it has had one since it was opened")
}

fn Tracer.sure_position(self, stream: TermId) -> Int? {
  position = try @store.get(:position(stream))
  if @terms.get(position).is_uncertain { none } else { (try @terms.value(position)).integer() }
}

// Returns the list of the rows that a stream has left, and any other term as it is.
fn Tracer.unread(edit self, term: TermId) -> TermId {
  rows = copy @files.streams.get(term) else return term
  @useful_steps += 1
  @terms.apply(:slice, [rows, @position(term), null])
}

fn Tracer.with_unread(edit self, arguments: Arguments) -> Arguments {
  Arguments { ..arguments, positional: arguments.positional.map(term => @unread(term)) }
}

fn Tracer.whole_text(edit self, stream: TermId) -> TermId {
  @terms.apply(:builtin(:join), [@terms.constant(:text("")), @unread(stream)])
}

// `next(stream, fallback)`
fn Tracer.next_row(edit self, stream: TermId, fallback: TermId?) -> TermId {
  (rows, position) = (copy @files.streams[stream], @position(stream))
  @write(:position(stream), @terms.apply(:calculate(:add), [position, @terms.constant(:int(1))]))
  row = @terms.apply(:subscript, [rows, position])
  @terms.choose(@terms.apply(:has_key, [rows, position]), row, fallback else return row)
}

fn Tracer.call_stream_method(
  edit self,
  stream: TermId,
  method: Str,
  arguments: Arguments,
) -> TermId? {
  match (method, arguments.all()) {
    ("read", []) => @whole_text(stream)
    ("readlines", []) => @unread(stream)
    ("readline", []) => @next_row(stream, @terms.constant(:text("")))
    ("close", []) => null
    ("seek", [start]) if @terms.value(start) == :int(0) => {
      @move_to(stream, 0)
      null
    }
    ("read" | "readlines" | "readline" | "seek", _) => {
      @write(:position(stream), unknown)
      none
    }
    else => none
  }
}

// Python's own functions that take a row from a stream, or give it back.
fn Tracer.call_with_stream(edit self, name: Str, arguments: Arguments) -> TermId? {
  stream = try arguments.positional.first()
  if not @files.streams.has(stream) { return none }
  match name {
    "next" => @next_row(stream, arguments.positional.get(1))
    "iter" => stream
    else => none
  }
}

// Whether a file has given more rows since it was at this position, or has just come to its end.
fn Tracer.has_read_on(self, stream: TermId, position: TermId) -> Bool {
  @terms.value(position) is some(:int(before))
    and @terms.value(@files.streams[stream]) is some(:collection(rows))
    and before <= rows.items.size
    and @sure_position(stream) is some(after)
    and after > before
}

// A file that was open at the mark, and has been read on since.
fn Tracer.read_since(self, mark: Mark) -> TermId? {
  if @files.streams.is_empty() { return none }
  for slot, held in @store.overwritten(mark) {
    if slot is :position(stream) and held is some(position) and @has_read_on(stream, position) {
      return stream
    }
  }

  none
}

// A `while` loop whose turn has taken a row is a loop over the rows. This follows its other turns,
// and returns whether it has surely ended.
fn Tracer.read_on(
  edit self,
  stream: TermId,
  test_id: ExpressionId,
  body: Block,
  first_site: SiteId,
) -> Bool {
  for edit site in @sites[first_site..] {
    site.unrolled_loop = site.unrolled_loop else @loops.unrolled_count
  }

  @context.unrolled_loop = @loops.unrolled_count
  @loops.unrolled_count += 1
  var forks = List<Fork>(), has_ended = false, has_read = true
  while not has_ended {
    @set_exit(:continues, no)
    has_ended = not @go_on(edit forks)
    if has_ended or not has_read or not @has_steps_left() { break }
    position = @position(stream)
    test = @follow_test(test_id)
    has_ended = test == no
    if test != yes { break }
    @run_block(body)
    has_read = @has_read_on(stream, position)
  }

  @close(forks)
  has_ended
}
