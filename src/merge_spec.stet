// What merging has to achieve, and the reasons that it does. None of this is built.

part of merge

pub type Entry = MapEntry<List<Label>, List<Reading>>

pub spec fn parts_match(a: [Reading], b: [Reading]) -> Bool {
  a.size == b.size and every i in 0..a.size { a[i].part == b[i].part }
}

// Every metric has its place, nothing else is added, and the values are right.
pub spec fn is_merge_of(merged: Metrics, entries: [Entry], removed: Set<Str>, rule: Rule) -> Bool {
  are_placed(entries, merged, removed)
    and have_sources(merged, entries, removed)
    and series_in(merged) == series_lower_bound(entries, removed)
    and are_combined(merged, entries, removed, rule)
    and if rule == :sum and are_finite(entries) {
      are_finite(merged.entry_list()) and total_of(merged.entry_list()) == total_of(entries)
    }
}

// Each metric has a merged one with the labels that it keeps, and with the same boundaries.
pub spec fn are_placed(entries: [Entry], merged: Metrics, removed: Set<Str>) -> Bool {
  every entry in entries {
    merged.get(kept_labels(entry.key, removed)) is some(totals) and parts_match(totals, entry.value)
  }
}

// No merged metric is made up.
pub spec fn have_sources(merged: Metrics, entries: [Entry], removed: Set<Str>) -> Bool {
  every kept, _ in merged { has_source(kept, entries, removed) }
}

pub spec fn has_source(kept: [Label], entries: [Entry], removed: Set<Str>) -> Bool {
  any entry in entries { kept_labels(entry.key, removed) == kept }
}

// No two metrics meet.
pub spec fn are_apart(entries: [Entry], removed: Set<Str>) -> Bool {
  every i in 0..entries.size {
    every j in 0..i {
      kept_labels(entries[j].key, removed) != kept_labels(entries[i].key, removed)
    }
  }
}

// Each merged metric comes where the first of its sources did.
pub spec fn is_in_order(merged: Metrics, entries: [Entry], removed: Set<Str>) -> Bool {
  keys = keys_left(entries, removed)
  merged.size == keys.size and every at in 0..keys.size { merged.key_at(at) == keys[at] }
}

spec fn keys_left(entries: [Entry], removed: Set<Str>) -> [[Label]] {
  claim every kept: [Label] { result.has(kept) == has_source(kept, entries, removed) }

  last = entries.last() else return []
  earlier = entries[..entries.size - 1]
  kept = kept_labels(last.key, removed)
  if has_source(kept, earlier, removed) {
    keys_left(earlier, removed)
  } else {
    keys_left(earlier, removed) + [kept]
  }
}

// How many different series there are without these labels. A line counts unless an earlier metric
// has the same part and keeps the same labels.
pub spec fn exact_series_left(entries: [Entry], removed: Set<Str>) -> Int {
  last = entries.last() else return 0
  earlier = entries[..entries.size - 1]
  kept = kept_labels(last.key, removed)
  exact_series_left(earlier, removed)
    + last.value.count(reading => not has_series(kept, reading.part, earlier, removed))
}

pub spec fn has_series(kept: [Label], part: Part, entries: [Entry], removed: Set<Str>) -> Bool {
  any entry in entries {
    kept_labels(entry.key, removed) == kept and any reading in entry.value { reading.part == part }
  }
}

// The same, going only by the first of any metrics that meet. It's exact if they can be merged.
pub spec fn series_lower_bound(entries: [Entry], removed: Set<Str>) -> Int {
  last = entries.last() else return 0
  earlier = entries[..entries.size - 1]
  series_lower_bound(earlier, removed)
    + if has_source(kept_labels(last.key, removed), earlier, removed) { 0 } else { last.value.size }
}

// Going by the first metrics only misses series where the others have different parts.
pub proof fn lower_bound_holds(entries: [Entry], removed: Set<Str>) {
  claim series_lower_bound(entries, removed) <= exact_series_left(entries, removed)
  claim if (every entry in entries { parts_match(entry.value, entries[0].value) }) {
    series_lower_bound(entries, removed) == exact_series_left(entries, removed)
  }

  if entries.size > 0 { lower_bound_holds(entries[..entries.size - 1], removed) }
}

pub proof fn removing_fewer_leaves_more(entries: [Entry], removed: Set<Str>) {
  claim every fewer: Set<Str> {
    if removed.has_all(fewer) {
      series_lower_bound(entries, fewer) >= series_lower_bound(entries, removed)
    }
  } by {
    if removed.has_all(fewer) { more_metrics_meet(entries, fewer, removed) }
  }
}

// Only the names that the metrics have make any difference.
pub proof fn same_labels_leave_as_many(entries: [Entry], removed: Set<Str>) {
  claim every same: Set<Str> {
    if (every entry in entries { acts_as_union(entry.key, same, removed, removed) }) {
      exact_series_left(entries, same) == exact_series_left(entries, removed)
    }
  } by {
    if (every entry in entries { acts_as_union(entry.key, same, removed, removed) }) {
      prove every entry in entries {
        kept_labels(entry.key, same) == kept_labels(entry.key, removed)
      } by {
        removing_both(entry.key, removed, removed, same)
      }
    }
  }
}

proof fn more_metrics_meet(entries: [Entry], fewer: Set<Str>, removed: Set<Str>) {
  require removed.has_all(fewer)
  claim series_lower_bound(entries, fewer) >= series_lower_bound(entries, removed)

  if entries.size > 0 {
    more_metrics_meet(entries[..entries.size - 1], fewer, removed)
    prove every entry in entries {
      kept_labels(entry.key, removed) == kept_labels(kept_labels(entry.key, fewer), removed)
    } by {
      removing_twice(entry.key, fewer, removed)
    }
  }
}

proof fn removing_twice(labels: [Label], fewer: Set<Str>, removed: Set<Str>) {
  require removed.has_all(fewer)
  claim kept_labels(labels, removed) == kept_labels(kept_labels(labels, fewer), removed)

  if labels.size > 0 { removing_twice(labels[..labels.size - 1], fewer, removed) }
}

// Each merged line is the exact total of the lines that went into it, or their least or greatest.
// Under `sum`, they're all totals.
pub spec fn are_combined(merged: Metrics, entries: [Entry], removed: Set<Str>, rule: Rule) -> Bool {
  every kept, totals in merged {
    every at, total in totals {
      is_combined(total.value, entries, removed, kept, at, rule_of(total.part.role, rule))
    }
  }
}

// The total of all of a family's lines, which only means something if they're finite.
pub spec fn total_of(entries: [Entry]) -> Int { entries.sum(entry => total_in(entry.value)) }

pub spec fn total_in(readings: [Reading]) -> Int { readings.sum(reading => reading.value.amount()) }

pub spec fn are_finite(entries: [Entry]) -> Bool {
  every entry in entries { is_finite(entry.value) }
}

spec fn is_finite(readings: [Reading]) -> Bool {
  every reading in readings { reading.value is :finite(_) }
}

// A histogram's buckets, and any sum or count, are added, whatever the family's rule is.
spec fn rule_of(role: Role, rule: Rule) -> Rule {
  if role is :bucket | :sum | :count { :sum } else { rule }
}

spec fn is_combined(
  value: Number,
  entries: [Entry],
  removed: Set<Str>,
  kept: [Label],
  at: Int,
  rule: Rule,
) -> Bool {
  if rule == :sum { return is_total(value, entries, removed, kept, at) }

  // It's one of the lines, and none of them beats it.
  (any entry in entries { share(entry, removed, kept, at) == value }) and every entry in entries {
    if share(entry, removed, kept, at) is some(other) { not beats(other, value, rule) }
  }
}

// Under `min` or `max`, any number beats NaN.
spec fn beats(a: Number, b: Number, rule: Rule) -> Bool {
  (b is :nan and a is not :nan) or if rule == :min { a.is_less(b) } else { b.is_less(a) }
}

// A total is infinite or NaN only if one of its lines is.
spec fn is_total(
  total: Number,
  entries: [Entry],
  removed: Set<Str>,
  kept: [Label],
  at: Int,
) -> Bool {
  if entries.count(entry => is_not_finite(share(entry, removed, kept, at))) == 0 {
    total is :finite(_)
      and total.amount() == entries.sum(entry => amount(share(entry, removed, kept, at)))
  } else {
    total is not :finite(_)
  }
}

// What a metric gives to line `at` of the merged one that has the labels `kept`.
spec fn share(entry: Entry, removed: Set<Str>, kept: [Label], at: Int) -> Number? {
  if kept_labels(entry.key, removed) == kept and 0 <= at < entry.value.size {
    entry.value[at].value
  } else {
    none
  }
}

spec fn is_not_finite(value: Number?) -> Bool { value is some(known) and known is not :finite(_) }

spec fn amount(value: Number?) -> Int {
  if value is some(known) { known.amount() } else { 0 }
}

// Whether `total` is what the rule makes of two values.
spec fn is_step(total: Number, a: Number, b: Number, rule: Rule) -> Bool {
  if rule != :sum {
    total == if beats(b, a, rule) { b } else { a }
  } else if a is :finite(_) and b is :finite(_) {
    total is :finite(_) and total.amount() == a.amount() + b.amount()
  } else {
    total is not :finite(_)
  }
}

spec fn are_steps(totals: [Reading], a: [Reading], b: [Reading], rule: Rule) -> Bool {
  totals.size == a.size == b.size and every i in 0..totals.size {
    is_step(totals[i].value, a[i].value, b[i].value, rule_of(a[i].part.role, rule))
  }
}

// One pass of the loop in `merge` keeps its invariants.
proof fn merging_one_more(
  entries: [Entry],
  done: Int,
  removed: Set<Str>,
  before: Metrics,
  after: Metrics,
  rule: Rule,
) {
  require 0 <= done < entries.size

  spec kept = kept_labels(entries[done].key, removed)
  spec readings = entries[done].value

  require are_placed(entries[..done], before, removed)
  require have_sources(before, entries[..done], removed)
  require are_combined(before, entries[..done], removed, rule)
  require every other: List<Label> {
    other == kept or identical(after.get(other), before.get(other))
  }

  require after.get(kept) is some(totals)
    and if before.get(kept) is some(earlier) {
      parts_match(totals, earlier)
        and parts_match(earlier, readings)
        and are_steps(totals, earlier, readings, rule)
    } else {
      identical(totals, readings)
    }

  claim are_placed(entries[..done + 1], after, removed)
  claim have_sources(after, entries[..done + 1], removed)
  claim are_combined(after, entries[..done + 1], removed, rule)

  prove every labels, totals in after {
    every at, total in totals {
      is_combined(
        total.value,
        entries[..done + 1],
        removed,
        labels,
        at,
        rule_of(total.part.role, rule),
      )
    }
  } by {
    spec own_rule = rule_of(total.part.role, rule)
    if before.get(labels) is some(earlier) {
      total_grows(earlier[at].value, total.value, entries, done, removed, labels, at, own_rule)
    }
  }
}

proof fn total_grows(
  before: Number,
  after: Number,
  entries: [Entry],
  done: Int,
  removed: Set<Str>,
  kept: [Label],
  at: Int,
  rule: Rule,
) {
  require 0 <= done < entries.size
  require is_combined(before, entries[..done], removed, kept, at, rule)
  require if share(entries[done], removed, kept, at) is some(value) {
    is_step(after, before, value, rule)
  } else {
    after == before
  }

  claim is_combined(after, entries[..done + 1], removed, kept, at, rule)
}

pub spec fn is_union(both: Set<Str>, first: Set<Str>, second: Set<Str>) -> Bool {
  every name: Str { both.has(name) == (first.has(name) or second.has(name)) }
}

pub spec fn acts_as_union(
  labels: [Label],
  both: Set<Str>,
  first: Set<Str>,
  second: Set<Str>,
) -> Bool {
  every label in labels {
    both.has(label.name) == (first.has(label.name) or second.has(label.name))
  }
}

proof fn removing_both(labels: [Label], first: Set<Str>, second: Set<Str>, both: Set<Str>) {
  require acts_as_union(labels, both, first, second)
  claim kept_labels(labels, both) == kept_labels(kept_labels(labels, first), second)

  if labels.size > 0 {
    removing_both(labels[..labels.size - 1], first, second, both)
  }
}

// Counting what's left after a merge gives the same as removing both sets of labels at once.
pub proof fn counting_in_two_steps(
  entries: [Entry],
  first: Set<Str>,
  halfway: Metrics,
  second: Set<Str>,
  both: Set<Str>,
) {
  require are_placed(entries, halfway, first) and is_in_order(halfway, entries, first)
  require every entry in entries { acts_as_union(entry.key, both, first, second) }
  claim series_lower_bound(halfway.entry_list(), second) == series_lower_bound(entries, both)
  claim exact_series_left(halfway.entry_list(), second) == exact_series_left(entries, both)

  prove every entry in entries {
    kept_labels(entry.key, both) == kept_labels(kept_labels(entry.key, first), second)
  } by {
    removing_both(entry.key, first, second, both)
  }

  lower_bound_of_a_prefix(entries, first, halfway, second, both)
  exact_count_of_a_prefix(entries, first, halfway, second, both)
}

proof fn lower_bound_of_a_prefix(
  entries: [Entry],
  first: Set<Str>,
  halfway: Metrics,
  second: Set<Str>,
  both: Set<Str>,
) {
  spec keys = keys_left(entries, first)

  require are_placed(entries, halfway, first)
  require keys.size <= halfway.size and every at in 0..keys.size { halfway.key_at(at) == keys[at] }
  require every entry in entries {
    kept_labels(entry.key, both) == kept_labels(kept_labels(entry.key, first), second)
  }

  claim series_lower_bound(halfway.entry_list()[..keys.size], second)
    == series_lower_bound(entries, both)
  claim every kept: [Label] {
    has_source(kept, halfway.entry_list()[..keys.size], second) == has_source(kept, entries, both)
  }

  if entries.size > 0 {
    lower_bound_of_a_prefix(entries[..entries.size - 1], first, halfway, second, both)
  }
}

proof fn exact_count_of_a_prefix(
  entries: [Entry],
  first: Set<Str>,
  halfway: Metrics,
  second: Set<Str>,
  both: Set<Str>,
) {
  spec keys = keys_left(entries, first)

  require are_placed(entries, halfway, first)
  require keys.size <= halfway.size and every at in 0..keys.size { halfway.key_at(at) == keys[at] }
  require every entry in entries {
    kept_labels(entry.key, both) == kept_labels(kept_labels(entry.key, first), second)
  }

  claim exact_series_left(halfway.entry_list()[..keys.size], second)
    == exact_series_left(entries, both)
  claim every kept: [Label] {
    every part: Part {
      has_series(kept, part, halfway.entry_list()[..keys.size], second)
        == has_series(kept, part, entries, both)
    }
  }

  if entries.last() is some(last) {
    spec earlier = entries[..entries.size - 1]
    exact_count_of_a_prefix(earlier, first, halfway, second, both)

    spec key = kept_labels(last.key, first)
    spec kept = kept_labels(last.key, both)
    if has_source(key, earlier, first) {
      // An earlier metric has the same parts, so the last one adds nothing.
      prove every reading in last.value { has_series(kept, reading.part, earlier, both) }
    } else {
      spec merged = halfway.entry_list()[keys.size - 1]
      prove merged.key == key and parts_match(merged.value, last.value)
      same_parts_add_as_many(
        kept,
        merged.value,
        halfway.entry_list()[..keys.size - 1],
        second,
        last.value,
        earlier,
        both,
      )
    }
  }
}

proof fn same_parts_add_as_many(
  kept: [Label],
  a: [Reading],
  before_a: [Entry],
  removed_a: Set<Str>,
  b: [Reading],
  before_b: [Entry],
  removed_b: Set<Str>,
) {
  require parts_match(a, b) and every part: Part {
    has_series(kept, part, before_a, removed_a) == has_series(kept, part, before_b, removed_b)
  }

  claim a.count(reading => not has_series(kept, reading.part, before_a, removed_a))
    == b.count(reading => not has_series(kept, reading.part, before_b, removed_b))

  if a.size > 0 {
    same_parts_add_as_many(
      kept,
      a[..a.size - 1],
      before_a,
      removed_a,
      b[..b.size - 1],
      before_b,
      removed_b,
    )
  }
}
