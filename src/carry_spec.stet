// What carrying has to achieve. None of this is built.

part of carry

type Earlier = MapEntry<List<Label>, List<Line>>

// The same metrics in the same order, with the same boundaries and the same quantiles' values.
pub spec fn have_same_lines(after: Metrics, before: Metrics) -> Bool {
  after.size == before.size and every at in 0..after.size {
    after.key_at(at) == before.key_at(at)
      and parts_match(after.value_at(at), before.value_at(at))
      and every i, reading in after.value_at(at) {
        if reading.part.role == :quantile { reading.value == before.value_at(at)[i].value }
      }
  }
}

// The total that a report's `carried` is about: all of a counter's lines, or else the counts.
pub spec fn counted(metrics: Metrics, kind: Kind) -> Int {
  metrics.values().sum(readings => counted_in(readings, kind))
}

pub spec fn counted_in(readings: [Reading], kind: Kind) -> Int {
  readings.sum(reading => {
    if kind == :counter or reading.part.role == :count { reading.value.amount() } else { 0 }
  })
}

// A counter's own lines, buckets and counts.
spec fn never_falls(role: Role) -> Bool { role is not :sum | :quantile }

// A tame value is finite and isn't negative. A sum or a quantile needn't be.
spec fn is_tame_value(value: Number, role: Role) -> Bool {
  if never_falls(role) { value is :finite(_) and value.amount() >= 0 }
}

spec fn are_lines_tame(lines: [Line]) -> Bool {
  every line in lines { is_tame_value(line.value, line.part.role) }
}

pub spec fn are_tame(values: Lines) -> Bool {
  every at in 0..values.size { are_lines_tame(values.value_at(at)) }
}

pub spec fn is_page_tame(metrics: Metrics) -> Bool {
  every at in 0..metrics.size {
    every reading in metrics.value_at(at) { is_tame_value(reading.value, reading.part.role) }
  }
}

pub spec fn is_tame(metrics: Metrics, past: Past) -> Bool {
  is_page_tame(metrics) and are_tame(past.series) and are_tame(past.combined)
}

// No line is below an earlier one that goes into it, unless their boundaries differ or the earlier
// one is left out.
pub spec fn has_not_fallen(
  metrics: Metrics,
  written: Lines,
  removed: Set<Str>,
  left_out: MetricKeys,
) -> Bool {
  every at in 0..metrics.size {
    every earlier in written.entry_list() {
      if kept_labels(earlier.key, removed) == metrics.key_at(at)
          and not left_out.has(earlier.key)
          and lines_match_readings(earlier.value, metrics.value_at(at)) {
        every i, reading in metrics.value_at(at) {
          if never_falls(reading.part.role) {
            reading.value is :finite(_)
              and reading.value.amount() >= earlier.value[i].value.amount()
          }
        }
      }
    }
  }
}

// The same, of totals that are still being added up.
spec fn covers(totals: Lines, written: [Earlier], removed: Set<Str>, left_out: MetricKeys) -> Bool {
  every at in 0..totals.size {
    every earlier in written {
      if kept_labels(earlier.key, removed) == totals.key_at(at)
          and not left_out.has(earlier.key)
          and lines_match(totals.value_at(at), earlier.value) {
        every i, total in totals.value_at(at) {
          if never_falls(total.part.role) {
            total.value.amount() >= earlier.value[i].value.amount()
          }
        }
      }
    }
  }
}

spec fn is_laid_out_as(totals: Lines, sums: Metrics) -> Bool {
  totals.size == sums.size and every at in 0..totals.size {
    totals.key_at(at) == sums.key_at(at)
      and lines_match_readings(totals.value_at(at), sums.value_at(at))
  }
}

spec fn lines_match_readings(lines: [Line], readings: [Reading]) -> Bool {
  lines.size == readings.size and every i in 0..lines.size { lines[i].part == readings[i].part }
}

spec fn lines_match(a: [Line], b: [Line]) -> Bool {
  a.size == b.size and every i in 0..a.size { a[i].part == b[i].part }
}

spec fn are_sums(totals: [Line], a: [Line], b: [Line]) -> Bool {
  lines_match(totals, a) and lines_match(a, b) and every i, total in totals {
    if a[i].value is :finite(_) and b[i].value is :finite(_) {
      total.value is :finite(_)
        and total.value.amount() == a[i].value.amount() + b[i].value.amount()
    } else {
      total.value is not :finite(_)
    }
  }
}

pub spec fn are_sums_finite(sums: Metrics) -> Bool {
  every at in 0..sums.size {
    every sum in sums.value_at(at) {
      if never_falls(sum.part.role) { sum.value is :finite(_) }
    }
  }
}

pub proof fn tame_sums_are_finite(metrics: Metrics, sums: Metrics, removed: Set<Str>, rule: Rule) {
  require are_placed(metrics.entry_list(), sums, removed)
  require are_combined(sums, metrics.entry_list(), removed, rule)
  claim if is_page_tame(metrics) { are_sums_finite(sums) }
}

pub proof fn same_lines_keep_places(
  metrics: Metrics,
  before: Metrics,
  after: Metrics,
  removed: Set<Str>,
) {
  spec entries = metrics.entry_list()

  require have_same_lines(after, before)
  require are_placed(entries, before, removed) and have_sources(before, entries, removed)

  claim are_placed(entries, after, removed) and have_sources(after, entries, removed)
}

pub proof fn all_of_a_counter_is_counted(metrics: Metrics) {
  claim counted(metrics, :counter) == total_of(metrics.entry_list())
}
