// expiry-calendar [--from DATE] [--years N | --due DAYS] [--data] PATH...
import cli
import io
import system
import time { Date }
import zone
import ./data_files { Listing }
import ./finder
import ./horizon { Horizon }
import ./report
import ./sources
import ./trace/tracer

type Paths = List<cli.File> where it.size > 0
type Years = Int where it >= 1, "must be at least 1"
type Days = Int where 1 <= it <= 3650, "must be from 1 to 3650"

const default_years = 20

// Lists the future days on which Python scripts will start behaving differently.
data Options {
  paths: Paths,   // scripts, or folders to search for them
  from: Date?,    // the calendar's first day, as YYYY-MM-DD (default: today)
  years: Years?,  // how many years it covers (20 by default)
  due: Days?,     // only print what's due in its first DAYS days, and exit with 4 if anything is
  data: Bool,     // also read the files that the scripts read
} where due is none or years is none, "--due can't be used with --years"

Options is cli.Cli {
  paths as "PATH", from as "--from DATE", years as "--years N", due as "--due DAYS"
}

fn local_today() -> Date { zone.local(system.time_zone()).to_local(Clock.now()).date }

fn complain(exit_code: u8, message: Str) -> u8 {
  io.report(exit_code, "expiry-calendar: {system.unquoted_line(message)}")
}

fn main() -> u8 {
  options = cli.read<Options>("expiry-calendar") catch e { return cli.report(e) }
  start = (options.from else local_today()) catch e { return complain(2, "{e}, so give --from") }
  horizon = Horizon.of(start, options.years else default_years)
    else return complain(2, "the calendar has to lie between the years 43 and 9957")

  found = sources.read(options.paths)
  for problem in found.problems { _ = complain(1, problem) }
  if found.scripts.is_empty() { return 1 }

  (traces, files) = if options.data {
    finder.traces(found, horizon)
  } else {
    (tracer.traces(found.scripts, horizon), List<Listing>())
  }

  broken = files.filter_map(file => "{file.path}: {try file.problem}")
  for problem in broken { _ = complain(1, problem) }
  cut_short = Set.of(traces.flat_map(trace => trace.cut_short))
  for script in cut_short {
    _ = complain(
      1,
      "{found.scripts[script].path}: it has too many calls or rows to follow them all",
    )
  }

  var text = if options.due is some(days) {
    report.due_text(traces, horizon, found.scripts, days) else ""
  } else {
    report.text(traces, horizon, found.scripts) + report.files_text(files)
  }

  // What wasn't read may be due, so this is said even if nothing else is.
  is_complete = found.problems.is_empty() and broken.is_empty() and cut_short.is_empty()
  if not is_complete {
    if not text.is_empty() { text.add("\n") }
    text.add("This calendar is incomplete, as not everything could be read.\n")
  }

  io.write_stdout(text) catch e { return complain(3, "the output is incomplete: {e}") }
  if not is_complete { return 1 }
  if options.due is none or text.is_empty() { 0 } else { 4 }
}
