// What the tracer finds: the places in the scripts whose outcome depends on the clock.
import ./syntax { Span, Syntax }
import ./terms { TermId, Terms }

pub data Script { path: Text, syntax: Frozen<Syntax> }

// `script` is a position in the list of scripts.
pub data Place { script: Size, span: Span }

// A position in a Trace's sites.
pub type SiteId = Size

pub type Role =
  | condition(List<SiteId>)  // It holds the conditions that it joins by `and`, `or` or `not`.

pub data Site {
  place: Place,
  role: Role,
  term: TermId,

  // This is false on the days when the script can't get here.
  guard: TermId,

  // Whether unknown data has a say in the same expression, or in an `if` around it.
  is_uncertain: Bool,

  // A condition that's only a part of larger ones is judged by what it does to those.
  is_part: Bool = false,
  is_tested: Bool = false,
}

pub data Trace { terms: Terms, sites: List<Site> }
