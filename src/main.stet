// expiry-calendar [--from DATE] [--years N] [--data] PATH...
import cli
import io
import system
import time { Date }
import zone
import ./data_files { Listing }
import ./finder
import ./horizon { Horizon }
import ./report
import ./sources
import ./trace/tracer

type Paths = List<cli.File> where it.size > 0
type Years = Int where it >= 1, "must be at least 1"

// Lists the future days on which Python scripts will start behaving differently.
data Options {
  paths: Paths,       // scripts, or folders to search for them
  from: Date?,        // the calendar's first day, as YYYY-MM-DD (default: today)
  years: Years = 20,  // how many years it covers
  data: Bool,         // also read the files that the scripts read
}

Options is cli.Cli { paths as "PATH", from as "--from DATE", years as "--years N" }

fn local_today() -> Date { zone.local(system.time_zone()).to_local(Clock.now()).date }

fn complain(exit_code: u8, message: Str) -> u8 {
  io.report(exit_code, "expiry-calendar: {system.unquoted_line(message)}")
}

fn main() -> u8 {
  options = cli.read<Options>("expiry-calendar") catch e { return cli.report(e) }
  start = (options.from else local_today()) catch e { return complain(2, "{e}, so give --from") }
  horizon = Horizon.of(start, options.years)
    else return complain(2, "the calendar has to lie between the years 43 and 9957")

  found = sources.read(options.paths)
  for problem in found.problems { _ = complain(1, problem) }
  if found.scripts.is_empty() { return 1 }

  (traces, files) = if options.data {
    finder.traces(found, horizon)
  } else {
    (tracer.traces(found.scripts, horizon), List<Listing>())
  }

  broken = files.filter_map(file => "{file.path}: {try file.problem}")
  for problem in broken { _ = complain(1, problem) }
  cut_short = Set.of(traces.flat_map(trace => trace.cut_short))
  for script in cut_short {
    _ = complain(
      1,
      "{found.scripts[script].path}: it has too many calls or rows to follow them all",
    )
  }

  var text = report.text(traces, horizon, found.scripts) + report.files_text(files)
  is_complete = found.problems.is_empty() and broken.is_empty() and cut_short.is_empty()
  if not is_complete {
    text.add("\nThis calendar is incomplete, as not everything could be read.\n")
  }

  io.write_stdout(text) catch e { return complain(3, "the output is incomplete: {e}") }
  if is_complete { 0 } else { 1 }
}
