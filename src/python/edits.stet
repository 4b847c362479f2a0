// The methods that take entries out of a table, or move them. Each works on a copy.
import ./lookups
import ./value { Collection, Value, collect }

// Returns the table as a method leaves it, or none if that can't be told or Python would raise.
pub fn after(table: Collection, method: Str, arguments: [Value]) -> Value? {
  whole = (copy table).into_value()
  match (method, arguments) {
    ("clear", []) => Collection.new(table.kind).into_value()
    ("reverse", []) if table.kind == :list => collect(:list, table.items.reversed())
    ("insert", [at, item]) if table.kind == :list and not table.has_more => {
      (_, cut) = try lookups.bounds(table.items.size, :null, at)
      collect(:list, table.items[..cut] + [item] + table.items[cut..])
    }
    ("pop" | "popitem", [])
      if table.kind != :set and not table.has_more and not table.items.is_empty() =>
        without(table, table.items.size - 1)
    ("pop" | "__delitem__", [key, ..]) => match lookups.search(whole, key) {
      :found(at) => without(table, at)
      :missing if arguments.size == 2 => whole
      else => none
    }
    ("remove" | "discard", [item]) => match table.find(item) {
      :found(at) => without(table, at)
      :missing if method == "discard" => whole
      else => none
    }
    ("difference_update" | "intersection_update", [:collection(others)]) if table.kind == :set => {
      if table.items.any(item => others.find(item) is :unsure) { return none }
      is_kept = method == "intersection_update"
      collect(:set, table.items.filter(item => (others.find(item) is :found(_)) == is_kept))
    }
    else => none
  }
}

fn without(table: Collection, position: Int) -> Value {
  var rest = Collection.new(table.kind)
  for at, item in table.items {
    if at == position { continue }
    if table.kind == :dict { rest.put(item, table.values[at]) } else { rest.add(item) }
  }

  rest.into_value()
}
