// Removes labels from a family's metrics, and combines the metrics that then look the same.

part merge_spec

import ./family { Metrics, Part, Reading, Role, have_same_parts, series_in }
import ./label_lists { kept_labels, without }
import ./number { Number }
import ./policy { Rule }
import ./syntax { Label }

// Removes labels and leaves every reading as it is. Returns none if two metrics would meet.
pub fn relabel(metrics: Metrics, removed: Set<Str>) -> Metrics? {
  from metrics
  spec entries = metrics.entry_list()
  claim (result is not none) == are_apart(entries, removed)

  // Each line is the total of just itself.
  claim if result is some(relabeled) { is_merge_of(relabeled, entries, removed, :sum) }

  // Asking first saves copying the readings of a family that's about to be withheld.
  if not stay_apart(metrics, removed) { return none }

  var relabeled: Metrics = Map()
  for done in 0..metrics.size {
    invariant is_merge_of(relabeled, entries[..done], removed, :sum)

    spec before = relabeled
    relabeled.put(without(metrics.key_at(done), removed), metrics.value_at(done))
    proof merging_one_more(entries, done, removed, before, relabeled, :sum)
  }

  relabeled
}

// Whether these labels can go without any two metrics meeting.
fn stay_apart(metrics: Metrics, removed: Set<Str>) -> Bool {
  spec entries = metrics.entry_list()
  claim result == are_apart(entries, removed)

  var seen = Set<List<Label>>()
  for done in 0..metrics.size {
    invariant every kept: List<Label> {
      seen.has(kept) == has_source(kept, entries[..done], removed)
    }

    if not seen.add(without(metrics.key_at(done), removed)) { return false }
  }

  true
}

// Returns none if two metrics with different parts would meet. A histogram's buckets, and any sum
// or count, are always added. `rule` applies to the other lines.
pub fn merge(metrics: Metrics, removed: Set<Str>, rule: Rule) -> Metrics? {
  from metrics
  spec entries = metrics.entry_list()
  claim if result is some(merged) { is_merge_of(merged, entries, removed, rule) }
  claim if result is some(merged) { is_in_order(merged, entries, removed) }

  // It only fails for boundaries that differ.
  claim if result is none {
    any a in entries {
      any b in entries {
        kept_labels(a.key, removed) == kept_labels(b.key, removed)
          and not parts_match(a.value, b.value)
      }
    }
  }

  var merged: Metrics = Map()
  for done in 0..metrics.size {
    invariant is_merge_of(merged, entries[..done], removed, rule)
    invariant is_in_order(merged, entries[..done], removed)

    spec before = merged
    kept = without(metrics.key_at(done), removed)
    readings = metrics.value_at(done)
    if edit merged.get(kept) is some(totals) {
      if not have_same_parts(totals, readings) { return none }
      absorb_all(edit totals, readings, rule)
    } else {
      merged.put(kept, readings)
    }

    proof merging_one_more(entries, done, removed, before, merged, rule)
  }

  merged
}

fn absorb_all(edit totals: List<Reading>, readings: [Reading], rule: Rule) {
  require totals.size == readings.size
  claim parts_match(totals, old totals)
  claim are_steps(totals, old totals, readings, rule)
  claim if rule == :sum and is_finite(old totals) and is_finite(readings) {
    is_finite(totals) and total_in(totals) == total_in(old totals) + total_in(readings)
  }

  for i in 0..readings.size { absorb(edit totals[i], readings[i], rule) }
}

fn absorb(edit total: Reading, reading: Reading, rule: Rule) {
  claim total.part == old total.part
  claim is_step(total.value, old total.value, reading.value, rule_of(total.part.role, rule))

  follows_rule = total.part.role is :value | :bare_bucket | :quantile
  total.value = match if follows_rule { rule } else { Rule.sum } {
    :sum => total.value.plus(reading.value)
    :min => total.value.least(reading.value)
    :max => total.value.greatest(reading.value)
  }

  total.timestamp = later(total.timestamp, reading.timestamp)
}

// A line with no timestamp was read at the time of the scrape, which counts as the latest.
fn later(a: Int?, b: Int?) -> Int? { max(try a, try b) }
