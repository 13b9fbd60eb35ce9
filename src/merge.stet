// Removes labels from a family's metrics, and combines the metrics that then look the same.

part merge_spec

import ./family { Metrics, Part, Reading, Role, series_in }
import ./label_lists { kept_labels, without }
import ./number { Number }
import ./policy { Rule }
import ./syntax { Label }

// Whether two metrics can be combined line by line. They need the same boundaries, and if one has a
// sum or a count then so must the other, or the total would cover only some of the observations.
pub fn have_same_parts(a: [Reading], b: [Reading]) -> Bool {
  claim result == parts_match(a, b)

  if a.size != b.size { return false }
  for i in 0..a.size {
    if a[i].part != b[i].part { return false }
  }

  true
}

// Whether these labels can go without any two metrics meeting.
pub fn stay_apart(metrics: Metrics, removed: Set<Str>) -> Bool {
  spec entries = metrics.entry_list()
  claim result == are_apart(entries, removed)

  var seen = Set<List<Label>>()
  for done in 0..metrics.size {
    invariant every kept: List<Label> {
      seen.has(kept) == has_source(kept, entries[..done], removed)
    }

    if not seen.add(without(metrics.key_at(done), removed)) { return false }
  }

  true
}

// Returns none if two metrics with different parts would meet. A histogram's buckets, and any sum
// or count, are always added. `rule` applies to the other lines.
pub fn merge(metrics: Metrics, removed: Set<Str>, rule: Rule) -> Metrics? {
  from metrics
  spec entries = metrics.entry_list()
  claim if result is some(merged) { are_placed(entries, merged, removed) }
  claim if result is some(merged) { have_sources(merged, entries, removed) }
  claim if result is some(merged) { series_in(merged) == series_lower_bound(entries, removed) }
  claim if result is some(merged) { is_in_order(merged, entries, removed) }
  claim if result is some(merged) { are_combined(merged, entries, removed, rule) }
  claim if result is some(merged) and rule == :sum and are_finite(entries) {
    total_of(merged.entry_list()) == total_of(entries)
  }

  // It only fails for boundaries that differ.
  claim if result is none {
    any a in entries {
      any b in entries {
        kept_labels(a.key, removed) == kept_labels(b.key, removed)
          and not parts_match(a.value, b.value)
      }
    }
  }

  var merged: Metrics = Map()
  for done in 0..metrics.size {
    // Each metric so far has its place.
    invariant are_placed(entries[..done], merged, removed)

    // Nothing else has been added.
    invariant have_sources(merged, entries[..done], removed)
    invariant series_in(merged) == series_lower_bound(entries[..done], removed)
    invariant is_in_order(merged, entries[..done], removed)

    // The values are right so far.
    invariant are_combined(merged, entries[..done], removed, rule)

    invariant if rule == :sum and are_finite(entries) {
      are_finite(merged.entry_list()) and total_of(merged.entry_list()) == total_of(entries[..done])
    }

    spec before = merged
    kept = without(metrics.key_at(done), removed)
    readings = metrics.value_at(done)
    if edit merged.get(kept) is some(totals) {
      if not have_same_parts(totals, readings) { return none }
      absorb_all(edit totals, readings, rule)
    } else {
      merged.put(kept, readings)
    }

    proof merging_one_more(entries, done, removed, before, merged, rule)
  }

  merged
}

fn absorb_all(edit totals: List<Reading>, readings: [Reading], rule: Rule) {
  require totals.size == readings.size
  claim parts_match(totals, old totals)
  claim are_steps(totals, old totals, readings, rule)
  claim if rule == :sum and is_finite(old totals) and is_finite(readings) {
    is_finite(totals) and total_in(totals) == total_in(old totals) + total_in(readings)
  }

  for i in 0..readings.size { absorb(edit totals[i], readings[i], rule) }
}

fn absorb(edit total: Reading, reading: Reading, rule: Rule) {
  claim total.part == old total.part
  claim is_step(total.value, old total.value, reading.value, rule_of(total.part.role, rule))

  follows_rule = total.part.role is :value | :bare_bucket | :quantile
  total.value = match if follows_rule { rule } else { Rule.sum } {
    :sum => total.value.plus(reading.value)
    :min => total.value.least(reading.value)
    :max => total.value.greatest(reading.value)
  }

  total.timestamp = later(total.timestamp, reading.timestamp)
}

// A line with no timestamp was read at the time of the scrape, which counts as the latest.
fn later(a: Int?, b: Int?) -> Int? { max(try a, try b) }
