// Walks through the scripts as Python would run them, with terms in place of values, and notes each
// site that depends on the clock. Where a test isn't the same on every day, it takes both sides.
part arguments
part attempts
part bad_rows
part binary_files
part branches
part changes
part choices
part classes
part conditions
part dated_files
part decorators
part entries
part expressions
part fields
part files
part functions
part handoffs
part imports
part library
part logs
part loops
part nesting
part options
part overrides
part picked_rows
part programs
part rows
part spreads
part statements
part streams
part tables
part tally
part threads
part timeouts
part while_loops
part writes

import ../data_files { DataFiles, FileId, Name, Uses, Write }
import ../horizon { Horizon }
import ../python/builtins { Builtin }
import ../python/dates { DateFunction }
import ../python/edits
import ../python/formats
import ../python/lookups
import ../python/operation { Operation }
import ../python/operators { Operator }
import ../python/paths { PathFunction }
import ../python/refusals
import ../python/value { Collection, Exception, Kind, Value }
import ../sampler
import ../shifts
import ../sites { Catch, Lookup, Place, Role, Script, Site, SiteId, Trace }
import ../syntax {
  Block, Call, Class, Comparison, Exit, ExpressionId, Function, Handler, Parameter, Passing, Span,
  StatementId, Syntax,
}
import ../terms { Selector, Term, TermId, Terms, no, null, unknown, yes }
import ../variants
import ../waits
import ./modules { Modules }
import ./store { Entry, EntryKey, Mark, ScopeId, Slot, Store, Writes }

// Following each call and each row can take exponential time. So a script's top level, and each
// callback, gets this many steps, after which calls and tables' rows are treated as unknown.
const max_steps = 1_000_000
const steps_per_site = 50  // Each site has to be evaluated on every day.

const max_runs = 5  // How often the scripts are followed, to learn what their callbacks change.

// Most code has nothing to do with dates. Once the calls of a function have taken this many steps
// and shown nothing of use, it's only followed again if it's given the clock.
const max_idle_steps = 2000

// What a `Value.object` stands for.
type Object =
  | library(Text)  // A part of Python's library that's modeled, by its dotted name.
  | module(Text)   // One of the scripts, or a folder of them.
  | function(Closure)
  | method(Closure, TermId)  // It's bound to its first argument.
  | class(ScopeId)
  | instance(ScopeId)
  | super(ScopeId, TermId)         // `super` in a method of this class, with this `self`.
  | initializer(ScopeId, TermId?)  // A dataclass's `__init__`, and its `self`.
  | field(Span, Arguments)         // What `dataclasses.field` gives.
  | namespace                      // A `SimpleNamespace`, or what `parse_args` gives.
  | partial(HandoffId)
  | thread(HandoffId)
  | future(HandoffId, TermId)  // What an executor gives, with the job's result.

// A script's own scope has the script's position as its id.
type Scope {
  script: Size,
  parent: ScopeId? = none,
  is_call: Bool = false,
  is_class: Bool = false,
  bases: List<ScopeId> = [],  // A class's base classes, or an instance's class.
  fields: List<Field> = [],
  decoration: DecorationId? = none,  // For a class that's called through a wrapper.
  globals: List<Text> = [],
  nonlocals: List<Text> = [],
  // In a generator, each item that it yields, after the test for whether it does.
  emitted: List<TermId> = [],
}

// Where the tracer is, and what's known there.
type Context {
  scope: ScopeId,
  guard: TermId = yes,
  is_uncertain: Bool = false,
  unrolled_loop: Size? = none,
  route: Size? = none,
  row_loop: RowLoop? = none,
  sure_attempts: Size = 0,     // How many of the innermost attempts an exception surely gets to.
  handled: Exception? = none,  // What a bad row's handler has caught.
  is_printing: Bool = false,   // Whether it's among the arguments of `print` or the like.

  // In a generator, all the tests that lead here from its start.
  path: TermId? = none,
}

// What the scripts change or import, which matters in places that are followed before they do.
type Changes {
  by_callbacks: Set<Text> = Set(),
  renewed: Set<Text> = Set(),   // Those of them that may hold a reading of the clock.
  replaced: Set<Text> = Set(),  // Those that a callback may give unknown data or a new deadline.
  logs: Set<Log> = Set(),
  handed_on: Set<Text> = Set(),  // The functions that callbacks give to a partial or the like.
  imported: Set<Size> = Set(),
  importers: Set<Size> = Set(),
  members: Set<Text> = Set(),  // The modules that are imported by way of their package.
}

type Tracer {
  // What it's given.
  scripts: List<Script>,
  horizon: Horizon,
  is_english: Bool,               // Whether no script sets a locale.
  earlier: Changes = Changes {},  // What an earlier tracer found.

  // The scripts' values, and where it is among them.
  terms: Terms = Terms.new(),
  store: Store = Store.new(),
  scopes: List<Scope>,
  objects: List<Object> = [],
  object_terms: List<TermId> = [],  // The term that each object was made with.
  context: Context = Context { scope: 0 },
  thrown: Thrown? = none,  // While an exception is on its way, nothing is run.

  // What it has found.
  sites: List<Site> = [],
  site_of: Map<TermId, SiteId> = Map(),
  found: Changes = Changes {},

  // How much work it has done.
  steps: Int = 0,
  useful_steps: Int = 0,         // How often it has met a date or the clock, or added to a table.
  cut_short: Set<Size> = Set(),  // The scripts in which the steps ran out.

  // Each of these belongs to the part that declares its type.
  argparse: Argparse = Argparse {},
  decorators: Decorators = Decorators {},
  entries: Entries = Entries {},
  files: Files,
  functions: Functions = Functions {},
  handoffs: Handoffs = Handoffs {},
  imports: Imports,
  loops: Loops = Loops {},
  picks: Picks = Picks {},
  tables: Tables = Tables {},
  tally: Tally = Tally {},
  tries: Tries = Tries {},
}

pub fn traces(scripts: [Script], horizon: Horizon) -> List<Trace> {
  traces_with(scripts, horizon, none).0
}

// The first trace is the main one. Where unknown data picks a row or a deadline, another has sites
// for each. And an option's default may keep a script from a change that another value gets to. So
// where defaults make a difference, there's a last trace, in which the options are unknown.
pub fn traces_with(
  scripts: [Script],
  horizon: Horizon,
  take data: Frozen<DataFiles>?,
) -> (List<Trace>, Uses) {
  blank = Tracer {
    files: Files { data },
    scripts: copy scripts,
    horizon,
    is_english: scripts.all(script => not script.syntax.called_names().has("setlocale")),
    imports: Imports.new(scripts),
    scopes: List.filled_by(scripts.size, script => Scope { script }),
  }

  tracer = run_until_settled(blank)
  uses = copy tracer.files.uses
  (has_defaults, has_rows) = (not tracer.argparse.defaults.is_empty(), tracer.may_hide_rows())
  var found = [tracer.into_trace()].list()
  if has_rows {
    selecting = Tracer { ..blank, picks: Picks { selects_rows: true } }
    found.push(run_until_settled(selecting).into_trace())
  }

  if not has_defaults { return (found, uses) }
  other = run_until_settled(Tracer {
    ..blank,
    argparse: Argparse { reads_defaults: false },
    files: Files { ..blank.files, uses },
  })

  all_uses = copy other.files.uses
  last = other.into_trace()
  if not have_same_sites(found[0], last) { found.push(last) }
  (found, all_uses)
}

fn run_until_settled(blank: Tracer) -> Tracer {
  // Callbacks are followed last, so what they change is only known in time for a second run.
  var tracer = run_all(blank, Changes {})
  if tracer.found != Changes {} { tracer = run_all(blank, tracer.found) }

  // What one callback changes may let another change more, and a package's member may import
  // another script than it would as a program.
  for _ in 2..max_runs {
    is_settled = tracer.earlier.by_callbacks.has_all(tracer.found.by_callbacks)
      and (tracer.found.members.is_empty()
        or tracer.earlier.imported.has_all(tracer.found.imported))
    if is_settled { break }
    by_callbacks = tracer.found.by_callbacks.union(tracer.earlier.by_callbacks)
    tracer = run_all(blank, Changes { ..tracer.found, by_callbacks })
  }

  tracer
}

fn run_all(blank: Tracer, earlier: Changes) -> Tracer {
  var loaders = Loaders {}
  loop {
    var tracer = Tracer { ..blank, earlier: copy earlier, tries: Tries { loaders } }
    tracer.run_programs()
    tracer.enter_uncalled()
    if tracer.tries.loaders == loaders { return tracer }
    loaders = tracer.tries.loaders
  }
}

fn Tracer.into_trace(take self) -> Trace {
  var trace = Trace { terms: @terms, sites: @sites, cut_short: @cut_short.keys().sorted() }
  if @picks.selects_rows { trace = variants.of(trace) }
  waits.make_unknown(edit trace.terms, edit trace.sites, @horizon)
  shifts.find_series(trace.terms, edit trace.sites)
  trace
}

fn have_same_sites(first: Trace, second: Trace) -> Bool {
  if first.sites.size != second.sites.size { return false }
  for id, site in first.sites {
    other = second.sites[id]
    is_same = site.place == other.place
      and site.is_uncertain == other.is_uncertain
      and sampler.are_alike(first.terms, [site.term, site.guard], second.terms, [
        other.term,
        other.guard,
      ])
    if not is_same { return false }
  }

  true
}

fn Tracer.mark(edit self) -> Mark {
  @terms.note_used(TermId(Int(@terms.next_id()) - 1))
  @light_mark()
}

// A table may still grow in place after this one, and that can't be taken back.
fn Tracer.light_mark(self) -> Mark { @store.mark(@scopes.size, @terms.next_id()) }

fn Tracer.has_steps_left(edit self) -> Bool {
  if @steps >= max_steps { @cut_short.add(@script()) }
  @steps < max_steps
}

fn Tracer.take_step(edit self) -> Bool {
  @steps += 1
  @has_steps_left()
}

fn Tracer.script(self) -> Size { @scopes[@context.scope].script }

fn Tracer.syntax(self) -> Frozen<Syntax> { @scripts[@script()].syntax }

fn Tracer.span(self, id: ExpressionId) -> Span { @scripts[@script()].syntax.expression(id).span }

// A term's value as the calendar begins, which shows what sort of thing it is.
fn Tracer.sample(self, term: TermId) -> Value {
  sampler.values_on(@terms, [term], @horizon.date(@horizon.start()))[term]
}

fn Tracer.add_object(edit self, take object: Object) -> TermId {
  @objects.push(object)
  term = @terms.constant(:object(@objects.size - 1))
  @object_terms.push(term)
  term
}

fn Tracer.object(self, term: TermId) -> Object? {
  if @terms.value(term) is some(:object(number)) { @objects[number] } else { none }
}

// Finds the variable that a name refers to, from this scope outward.
fn Tracer.find_slot(self, name: Str, innermost: ScopeId) -> Slot? {
  var scope = innermost
  loop {
    slot = Slot.variable(scope, name)
    if @store.get(slot) is not none { return slot }
    scope = if @scopes[scope].globals.has(name) { @script() } else { try @scopes[scope].parent }
  }
}

fn Tracer.variable(edit self, name: Str) -> TermId {
  if @find_slot(name, @context.scope) is some(slot) and @store.get(slot) is some(value) {
    return @latest(value)
  }

  if library_functions.has(name) or object_functions.has(name) {
    @add_object(:library(name))
  } else if name == "__file__" and @own_location() is some(location) {
    @terms.constant(:text(location))
  } else if name == "open" {
    @called(@undefined(name), name)
  } else {
    @undefined(name)
  }
}

fn Tracer.assign_variable(edit self, name: Str, value: TermId) {
  scope = @scopes[@context.scope]
  own = Slot.variable(if scope.globals.has(name) { @script() } else { @context.scope }, name)
  outer = if scope.nonlocals.has(name) and scope.parent is some(parent) {
    @find_slot(name, parent)
  } else {
    none
  }

  @write(outer else own, value)
}

// Notes a site, if the clock has a part in it.
fn Tracer.add_site(edit self, span: Span, take role: Role, term: TermId) {
  if @thrown is not none { return }
  if @terms.origin(term) == :timeout {
    @loops.timeout_tests.push(Place { script: @script(), span })
  }

  if not @terms.reads_clock(term) { return }
  @steps += steps_per_site
  @useful_steps += 1
  @site_of[term] = @sites.size
  @sites.push(Site {
    place: Place { script: @script(), span },
    role,
    term,
    guard: @context.guard,
    is_uncertain: @context.is_uncertain,
    unrolled_loop: @context.unrolled_loop,
    route: @context.route,
  })
}
