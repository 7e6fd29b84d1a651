// Small helpers for lists.

// The numbers from 0 up to `size` that pass the test, in order.
pub fn indexes_where(size: Size, passes: fn(Size) -> Bool) -> List<Size> {
  var found = List<Size>()
  for at in 0..size {
    if passes(at) { found.push(at) }
  }

  found
}

pub fn positions(labels: [Text]) -> Map<Text, Size> {
  var found = Map<Text, Size>()
  for at, label in labels {
    if found.has(label) { panic("the labels are all different") }
    found[label] = at
  }

  found
}

pub fn first_repeated(names: [Text]) -> Text? {
  var seen = Set<Text>()
  for name in names {
    if seen.has(name) { return name }
    seen.add(name)
  }

  none
}
