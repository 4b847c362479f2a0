// Looks things up in dicts, sequences and texts.
import ./value { Search, Value, collect }

pub fn search(container: Value, key: Value) -> Search {
  // A text is no table that runs out, so what's beyond its end is only unknown.
  if container is :text(text) and key is :int(index) {
    size = text.char_count()
    return if -size <= index < size { :found(index.floor_mod(size)) } else { :unsure }
  }

  :collection(collection) = container else return :unsure
  if collection.kind == :dict { return collection.find(key) }
  index = key.integer() else return :unsure
  size = collection.items.size
  if collection.kind == :set { return :unsure }
  if not -size <= index < size {
    return if collection.has_more { :unsure } else { :missing }
  }

  // Nobody knows which item is in a place that's counted across unknown ones.
  counted = if index < 0 { collection.items[index + size..] } else { collection.items[..index + 1] }
  if collection.has_more and counted.has(:more) { return :unsure }
  :found(if index < 0 { index + size } else { index })
}

pub fn has_key(container: Value, key: Value) -> Value {
  match search(container, key) {
    :found(_) => :bool(true)
    :missing => :bool(false)
    :unsure => :unknown
  }
}

pub fn subscript(container: Value, key: Value) -> Value {
  if container is :text(text) and key is :int(_) {
    :found(at) = search(container, key) else return :unknown
    return :text("{text.char_list()[at]}")
  }

  :collection(collection) = container else return :unknown
  is_dict = collection.kind == :dict
  match search(container, key) {
    :found(at) => if is_dict { collection.values[at] } else { collection.items[at] }
    :missing => :raised(if is_dict { :key_error } else { :index_error })
    :unsure => :unknown
  }
}

// `container[start:stop]`, where a bound that's left out is null.
pub fn slice(container: Value, start: Value, stop: Value) -> Value? {
  match container {
    :text(text) => {
      (from, to) = try bounds(text.char_count(), start, stop)
      :text(text.first_chars(to)[text.first_chars(from).size..])
    }
    :collection(collection) if collection.is_ordered() => {
      var (from, to) = try bounds(collection.items.size, start, stop)

      // A bound that's counted across unknown items may fall among them.
      if collection.items.find(:more) is some(at) {
        if start is :int(0..) { from = min(from, at) }
        if stop is :int(..0) { to = max(to, at + 1) }
      }

      collect(if collection.kind == :list { :list } else { :tuple }, collection.items[from..to])
    }
    else => none
  }
}

pub fn bounds(size: Size, start: Value, stop: Value) -> (Int, Int)? {
  from = if start == :null { 0 } else { position(size, try start.integer()) }
  to = if stop == :null { Int(size) } else { position(size, try stop.integer()) }
  (from, max(from, to))
}

// Python counts a negative bound from the end, and moves one that's outside to the nearest end.
fn position(size: Size, bound: Int) -> Int {
  (if bound < 0 { bound + size } else { bound }).clamp(0, size)
}

test "negative positions count from the end" {
  years = collect(:list, [:int(2027), :int(2028)])
  expect subscript(years, :int(-2)) == :int(2027)
  expect subscript(years, :int(each(2, -3))) == :raised(:index_error)
  expect slice(:text("2028-03-01"), :int(-5), :int(99)) == :text("03-01")
  expect slice(years, :int(2), :int(1)) == collect(:list, [])
}

test "a place isn't counted across unknown items" {
  years = collect(:list, [:int(2027), :more, :int(2030)])
  expect subscript(years, :int(0)) == :int(2027) and subscript(years, :int(-1)) == :int(2030)
  expect has_key(years, :int(each(1, 2, 3, -2, -3))) == :unknown
  expect slice(years, :int(2), :null) == collect(:list, [:more, :int(2030)])
  expect slice(years, :null, :int(-2)) == collect(:list, [:int(2027), :more])
}
