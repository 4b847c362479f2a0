// What the tracer finds: the places in the scripts whose outcome depends on the clock.
import ./python/value { Exception }
import ./syntax { Span, Syntax }
import ./terms { TermId, Terms }

// `other_paths` lead to the same file, as links do.
pub data Script { path: Text, syntax: Frozen<Syntax>, other_paths: List<Text> = [] }

// `script` is a position in the list of scripts.
pub data Place { script: Size, span: Span }

// A position in a Trace's sites.
pub type SiteId = Size

// `value` is what the script gets from it. A capped key has a site of its own beside the lookup's,
// whose term is true until the cap takes the place of the clock's key. A file that's named from
// the clock is looked up among those that are there, and its `value` is whether it's found.
pub data Lookup {
  table: TermId,
  value: TermId,
  raises: Bool = false,
  is_cap: Bool = false,
  is_file: Bool = false,
}

pub type Role =
  | condition(List<SiteId>)  // It holds the conditions that it joins by `and`, `or` or `not`.
  | lookup(Lookup)           // The site's term is true while the table has an entry.
  | calculation(TermId)      // The site's term is true while this value isn't an exception.

// The value that's an exception on the days when the site's term is false, if there is one.
pub fn Role.raising_value(self) -> TermId? {
  match self {
    :condition(_) => none
    :lookup(lookup) => if lookup.raises { lookup.value } else { none }
    :calculation(value) => value
  }
}

// What the script gets from a lookup or a calculation.
pub fn Role.value(self) -> TermId? {
  match self {
    :condition(_) => none
    :lookup(Lookup { value, .. }) | :calculation(value) => value
  }
}

// The exceptions that an `except` names. One that names none catches them all.
pub data Catch { exceptions: List<Text> }

pub fn Catch.catches_all(self) -> Bool {
  @exceptions.is_empty() or @exceptions.any(name => name is "Exception" | "BaseException")
}

pub fn Catch.catches(self, exception: Exception) -> Bool {
  @catches_all() or @exceptions.any(name => {
    (if name is "IOError" | "EnvironmentError" { "OSError" } else { name[..] }) == exception.family
      or name == exception.words
  })
}

// Whether it catches what a file that's absent or unreadable raises.
pub fn Catch.is_for_files(self) -> Bool {
  @catches_all() or @exceptions.any(name => {
    name is "FileNotFoundError" | "OSError" | "IOError" | "EnvironmentError" | "PermissionError"
      | "ValueError" | "JSONDecodeError" | "UnicodeDecodeError"
  })
}

pub fn Catch.may_catch(self, role: Role) -> Bool {
  families = match role {
    :lookup(lookup) => if lookup.is_file { "OSError" } else { "LookupError" }
    else => "Exception ArithmeticError"
  }

  Exception.all.any(exception => @catches(exception) and families.words().has(exception.family))
}

pub data Site {
  place: Place,
  role: Role,
  term: TermId,

  // This is false on the days when the script can't get here. For a site that can raise, it's
  // also false on those when it doesn't.
  guard: TermId,

  // Whether unknown data has a say in the same expression, or in an `if` around it.
  is_uncertain: Bool,

  // The number of the innermost loop over a table that it's in, which has a site like it for each
  // row.
  unrolled_loop: Size?,

  // In such a loop, a number for the outermost one and the calls that lead here from it.
  route: Size?,

  // If the turns of a loop only differ here in how far they shift the clock, the least shifted.
  series: SiteId? = none,
  days_ahead: Int = 0,

  handlers: List<Catch> = [],  // Those of the `try` statements around it.
  is_in_thread: Bool = false,  // Whether its thread has been left, so that no other `try` counts.

  // A condition that's only a part of larger ones is judged by what it does to those.
  is_part: Bool = false,
  is_tested: Bool = false,

  // A case tries one of the values that a renewed variable may hold. If that's an earlier reading,
  // only its dated changes are listed.
  is_case: Bool = false,
  is_past: Bool = false,

  is_timeout: Bool = false,  // Whether a later turn of a loop measures a timeout here.
}

pub fn Site.stands_alone(self) -> Bool { not @is_part or @is_tested }

pub fn Site.catches(self, raised: Exception?) -> Bool {
  raised is some(exception) and @handlers.any(handler => handler.catches(exception))
}

pub data Trace {
  terms: Terms,
  sites: List<Site>,
  cut_short: List<Size>,  // The scripts that were too much work to follow in full.

  // Where it has sites for each row that unknown data may pick, in place of the main trace's.
  row_places: Set<Place> = Set(),
  branch_places: Set<Place> = Set(),  // The same for each side of a branch, beside the main one's.
}
