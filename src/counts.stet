// Counts the series that a family would have without some of its labels, before any are removed.

import ./family { Metrics, Part, Reading, add_counts }
import ./label_lists { without }
import ./merge { exact_series_left, has_series, has_source, series_lower_bound }
import ./syntax { Label }

// The true count, which holds even where metrics with different parts meet.
pub fn count_exactly(metrics: Metrics, removed: [Str]) -> Size {
  spec entries = metrics.entry_list()
  claim Set.of(removed) returns _
  claim result == exact_series_left(entries, Set.of(removed))

  names = Set.of(removed)
  var seen = Map<List<Label>, Set<Part>>(), count: Size = 0
  for done in 0..metrics.size {
    invariant count == exact_series_left(entries[..done], names)
    invariant every kept: List<Label> {
      every part: Part {
        (seen.get(kept) is some(parts) and parts.has(part))
          == has_series(kept, part, entries[..done], names)
      }
    }

    edit parts = seen.get_or_insert(without(metrics.key_at(done), names), Set())
    count = add_counts(count, add_parts(edit parts, metrics.value_at(done)))
  }

  count
}

// Returns how many are new.
fn add_parts(edit parts: Set<Part>, readings: [Reading]) -> Size {
  claim result == readings.count(reading => not (old parts).has(reading.part))
  claim every part: Part {
    parts.has(part) == ((old parts).has(part) or any reading in readings { reading.part == part })
  }

  new_count = readings.count(reading => not parts.has(reading.part))
  for reading in readings { parts.add(reading.part) }
  new_count
}

// A quicker count, which only reads the first of any metrics that meet, and stops as soon as it's
// more than `enough`. Up to there, it's exact if the metrics that meet all have the same parts.
pub fn count_lower_bound(metrics: Metrics, removed: [Str], enough: Int) -> Size {
  spec entries = metrics.entry_list()
  claim Set.of(removed) returns _
  claim result <= series_lower_bound(entries, Set.of(removed))
  claim if result <= enough { result == series_lower_bound(entries, Set.of(removed)) }

  names = Set.of(removed)
  var seen = Set<List<Label>>(), count: Size = 0
  for done in 0..metrics.size {
    invariant every kept: List<Label> { seen.has(kept) == has_source(kept, entries[..done], names) }

    if seen.add(without(metrics.key_at(done), names)) {
      count = add_counts(count, metrics.value_at(done).size)
    }

    if count > enough { break }
  }

  count
}

// Whether the family is within its allowance, if it can be merged without these labels.
pub spec fn fits(metrics: Metrics, removed: [Str], allowance: Int) -> Bool {
  series_lower_bound(metrics.entry_list(), Set.of(removed)) <= allowance
}
