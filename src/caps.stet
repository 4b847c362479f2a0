// Finds the written values that cap a value of the clock, as 2028 does in `min(year, 2028)`.
part of terms

// `free` is what the capped term would be without its `limit`.
pub data Cap { free: TermId, limit: TermId }

// The caps that `min` puts on this term or on what it's made from, by the terms that they cap.
pub fn Terms.caps_in(edit self, root: TermId) -> Map<TermId, Cap> {
  var caps = Map<TermId, Cap>()
  for id in @needed_for([root]) {
    :applied(:builtin(:least), sides) = copy @get(id).form else continue
    limits = sides.filter(side => not @is_on_clock(side) or @origin(side) == :written)
    free = sides.filter(side => not limits.has(side))
    if not limits.is_empty() and not free.is_empty() {
      caps[id] = Cap { free: @least(free), limit: @least(limits) }
    }
  }

  caps
}

fn Terms.least(edit self, sides: [TermId]) -> TermId {
  if sides is [only] { only } else { @apply(:builtin(:least), sides) }
}

// Returns a term as it would be without these caps. A lookup in it keeps its own.
pub fn Terms.without_caps(edit self, root: TermId, caps: Map<TermId, Cap>) -> TermId {
  var freed = Map<TermId, TermId>()
  for id in @needed_for([root]) {
    :applied(operation, operands) = copy @get(id).form else continue
    if caps.get(id) is some(cap) {
      freed[id] = freed.get(cap.free) else cap.free
      continue
    }

    var others = operands.map(operand => freed.get(operand) else operand)
    if operation is :subscript | :has_key { others[1] = operands[1] }
    if others != operands {
      freed[id] = @add(Term { ..@get(id), form: :applied(operation, others) })
    }
  }

  freed.get(root) else root
}
