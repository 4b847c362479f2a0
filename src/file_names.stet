// Lists all that a file's name may be if it comes from the clock, as with one file a year.
part of sampler

// The names that terms give, each with whether it's on a day that the calendar covers.
pub type FileNames { known: List<(Sampler, Frozen<Map<Text, Bool>>?)> = [] }

pub fn FileNames.new() -> FileNames { FileNames {} }

// Terms that are worked out alike get the same number. It's none if they may give anything else.
pub fn FileNames.of(
  edit self,
  terms: Terms,
  term: TermId,
  horizon: Horizon,
) -> (Size, Frozen<Map<Text, Bool>>)? {
  sampler = Sampler.new(terms, [term])
  number = @known.find_where(((other, _)) => other == sampler) else @known.size
  if number == @known.size {
    @known.push((sampler, (copy sampler).into_file_names(horizon)))
  }

  (number, try @known[number].1)
}

// One that has the date and the hour in it would give too many to look for.
const max_names_a_day = 4

fn Sampler.into_file_names(take self, horizon: Horizon) -> Frozen<Map<Text, Bool>>? {
  var sampler = self, seconds = List<Int>(), seen = List<Value>()
  for second in if sampler.nows.is_empty() { [0].list() } else { sampler.seconds_to_try() } {
    sampler.move_to(horizon.date(horizon.start()), second)
    if seen.has(sampler.values[sampler.root]) { continue }
    if seconds.size == 24 { return none }
    seen.push(sampler.values[sampler.root])
    seconds.push(second)
  }

  var names = Map<Text, Bool>()
  for second in seconds {
    for day in 0..horizon.size {
      sampler.move_to(horizon.date(day), second)
      for value in sampler.values[sampler.root].alternatives() {
        if value is :raised(_) { continue }
        edit is_covered = names.get_or_insert(try value.as_text(), false)
        is_covered = is_covered or horizon.covers(day)
      }
    }

    if names.size > max_names_a_day * horizon.size { return none }
  }

  Frozen.of(names)
}
