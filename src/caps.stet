// Finds the written values that cap a value of the clock, as 2028 does in `min(year, 2028)`.
part of terms

// `free` is what the capped term would be without its `limit`.
pub data Cap { free: TermId, limit: TermId, is_min: Bool }

// The caps on this term and on what it's made from, by the terms that they cap.
pub fn Terms.caps_in(edit self, root: TermId) -> Map<TermId, Cap> {
  var caps = Map<TermId, Cap>()
  for id in @needed_for([root]) {
    :applied(operation, operands) = copy @get(id).form else continue
    sides = @rivals(operation, operands) else continue
    limits = sides.filter(side => not @can_vary(side) or @origin(side) == :written)
    free = sides.filter(side => not limits.has(side))
    if limits.is_empty() or free.is_empty() { continue }
    caps[id] = Cap {
      free: @one_among(operation, free),
      limit: @one_among(operation, limits),
      is_min: operation == :builtin(:least),
    }
  }

  caps
}

// The values that an operation picks from, if it goes by their order or by unknown data.
fn Terms.rivals(self, operation: Operation, operands: [TermId]) -> [TermId]? {
  if operation is :builtin(:least | :greatest) { return operands }
  if operation != :choice { return none }
  is_by_order = @get(operands[0]).form is :applied(:compare(_), compared)
    and compared.sorted() == operands[1..].sorted()
  if is_by_order or operands[0] == unknown { operands[1..] } else { none }
}

fn Terms.one_among(edit self, operation: Operation, sides: [TermId]) -> TermId {
  if sides is [only] { only } else { @apply(operation, sides) }
}

// Returns a term as it would be without these caps. A lookup in it keeps its own.
pub fn Terms.without_caps(edit self, root: TermId, caps: Map<TermId, Cap>) -> TermId {
  var freed = Map<TermId, TermId>()
  for id in @needed_for([root]) {
    :applied(operation, operands) = copy @get(id).form else continue
    if caps.get(id) is some(cap) {
      freed[id] = freed.get(cap.free) else cap.free
      continue
    }

    var others = operands.map(operand => freed.get(operand) else operand)
    if operation is :subscript | :has_key { others[1] = operands[1] }
    if others != operands {
      freed[id] = @add(Term { ..@get(id), form: :applied(operation, others) })
    }
  }

  freed.get(root) else root
}
