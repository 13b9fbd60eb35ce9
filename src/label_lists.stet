// Works on a metric's labels, which are sorted by name.

import ./syntax { Label }

pub fn without(labels: [Label], removed: Set<Str>) -> List<Label> {
  from labels
  claim result == kept_labels(labels, removed)

  labels.filter(label => not removed.has(label.name))
}

pub spec fn kept_labels(labels: [Label], removed: Set<Str>) -> [Label] {
  labels.filter(label => not removed.has(label.name))
}

pub fn is_among(label: Label, sorted: [Label]) -> Bool {
  sorted.get(sorted.partition_point(each => each.name < label.name)) == label
}

// Returns the names of the labels that tell two metrics apart.
pub fn differing_names(a: [Label], b: [Label]) -> List<Str> {
  from a, b

  var names = List<Str>(), at = 0
  for label in a {
    while at < b.size and b[at].name < label.name {
      names.push(b[at].name)
      at += 1
    }

    if b.get(at) != label { names.push(label.name) }
    if b.get(at)?.name == label.name { at += 1 }
  }

  names + b[at..].map(label => label.name)
}
