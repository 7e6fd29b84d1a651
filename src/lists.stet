// Small helpers for lists.

// The numbers from 0 up to `size` that pass the test, in order.
pub fn indexes_where(size: Size, passes: pure fn(Size) -> Bool) -> List<Size> {
  claim every at in result { at < size and passes(at) }
  claim every at in 0..size {
    if passes(at) { result.has(at) }
  }

  claim result.map(at => Int(at)) == range_list(0, size).filter(at => passes(at))
  claim every i in 1..result.size { result[i - 1] < result[i] }

  var found = List<Size>()
  for at in 0..size {
    if passes(at) { found.push(at) }
  }

  found
}

// True if the map's values count up from 0, in the order of its entries.
pub spec fn is_numbered(map: Map<Text, Size>) -> Bool {
  every at, entry in map.entry_list() { entry.value == at }
}

pub fn positions(labels: [Text]) -> Map<Text, Size> {
  claim is_numbered(result)
  claim every at, label in labels { result.get(label) == at }
  claim every label, at in result { at < labels.size and labels[at] == label }

  var found = Map<Text, Size>()
  for at, label in labels {
    if found.has(label) { panic("the labels are all different") }
    found[label] = at
  }

  found
}

pub fn first_repeated(names: [Text]) -> Text? {
  claim if result is none { names.all_distinct(name => name) }

  var seen = Set<Text>()
  for name in names {
    if seen.has(name) { return name }
    seen.add(name)
  }

  none
}
