// Makes a reduced family's totals go on from where they were, though series leave or restart.

part carry_spec

import ./baseline { Baseline, MetricKeys }
import ./family { Family, Metrics, Reading, Role, have_same_parts, series_in }
import ./history { Line, Lines, Past, lines_of }
import ./label_lists { kept_labels, without }
import ./merge { are_combined, are_placed, have_sources, parts_match, total_of }
import ./number { Number }
import ./policy { Rule }
import ./syntax { Kind, Label }

pub fn has_running_totals(kind: Kind) -> Bool { kind is :counter | :histogram | :summary }

// `sums` comes in with this page's plain sums. Each becomes what was last written for the lines
// that now go into it, plus its series' growth. Returns the amount to report as carried.
pub fn carry(edit sums: Metrics, family: Family, removed: Set<Str>, baseline: Baseline) -> Number {
  spec past = baseline.past

  // Only values change, and never a quantile's.
  claim have_same_lines(sums, old sums) and series_in(sums) == series_in(old sums)

  // What's reported is exactly what was added.
  claim result is :finite(_)
    and result.amount() == counted(sums, family.kind()) - counted(old sums, family.kind())

  claim if is_tame(family.metrics, past) and are_sums_finite(old sums) {
    has_not_fallen(sums, past.written(), removed, baseline.left_out)
  }

  totals = running_totals(sums, family.metrics, removed, baseline)
  var carried = number.zero()
  for at in 0..sums.size {
    invariant have_same_lines(sums, old sums) and series_in(sums) == series_in(old sums)
    invariant every later in at..sums.size {
      identical(sums.value_at(later), (old sums).value_at(later))
    }

    invariant carried is :finite(_)
      and carried.amount() == counted(sums, family.kind()) - counted(old sums, family.kind())
    invariant if is_tame(family.metrics, past) and are_sums_finite(old sums) {
      every done in 0..at {
        every i, sum in sums.value_at(done) {
          if never_falls(sum.part.role) { sum.value == totals.value_at(done)[i].value }
        }
      }
    }

    carried = carried.plus(use_totals(edit sums.value_at(at), totals.value_at(at), family.kind()))
  }

  carried
}

// Returns a total for each line of `sums`, in the same order.
fn running_totals(sums: Metrics, metrics: Metrics, removed: Set<Str>, baseline: Baseline) -> Lines {
  from sums
  spec past = baseline.past
  spec earlier = past.written().entry_list()
  claim is_laid_out_as(result, sums)
  claim if is_tame(metrics, past) {
    are_tame(result) and covers(result, earlier, removed, baseline.left_out)
  }

  var totals = zeros_for(sums)
  written = baseline.past.written()
  for done in 0..written.size {
    invariant if is_tame(metrics, past) {
      are_tame(totals) and covers(totals, earlier[..done], removed, baseline.left_out)
    }

    lines = baseline.written_at(done) else continue
    add_lines(edit totals, without(written.key_at(done), removed), lines)
  }

  for labels, readings in metrics {
    invariant if is_tame(metrics, past) {
      are_tame(totals) and covers(totals, earlier, removed, baseline.left_out)
    }

    grown = growth(lines_of(readings), baseline.last_published(labels))
    add_lines(edit totals, without(labels, removed), grown)
  }

  totals
}

fn zeros_for(sums: Metrics) -> Lines {
  from sums
  claim is_laid_out_as(result, sums) and are_tame(result)

  var zeros: Lines = Map()
  for done in 0..sums.size {
    invariant zeros.size == done and are_tame(zeros)
    invariant every at in 0..done {
      zeros.key_at(at) == sums.key_at(at)
        and lines_match_readings(zeros.value_at(at), sums.value_at(at))
    }

    proof history.keys_differ(sums, done)
    zeros.put(
      sums.key_at(done),
      sums.value_at(done).map(sum => Line { part: sum.part, value: number.zero() }),
    )
  }

  zeros
}

// Earlier lines are left out if they have nothing to go into, or couldn't be combined with it.
fn add_lines(edit totals: Lines, kept: [Label], lines: [Line]) {
  claim totals.size == old totals.size and every at in 0..totals.size {
    totals.key_at(at) == (old totals).key_at(at)
      and if totals.key_at(at) == kept and lines_match((old totals).value_at(at), lines) {
        are_sums(totals.value_at(at), (old totals).value_at(at), lines)
      } else {
        totals.value_at(at) == (old totals).value_at(at)
      }
  }

  edit own = totals.get(kept) else return
  if not have_same_parts(own, lines) { return }
  add_each(edit own, lines)
}

fn add_each(edit totals: List<Line>, lines: [Line]) {
  proved require lines_match(totals, lines)
  claim are_sums(totals, old totals, lines)

  for i in 0..lines.size { totals[i].value = totals[i].value.plus(lines[i].value) }
}

// `last` is empty for a metric that's new.
fn growth(take now: List<Line>, last: [Line]) -> List<Line> {
  claim lines_match(result, old now)

  // Only a sum can shrink, unless a value is negative or not finite.
  claim if are_lines_tame(old now) and are_lines_tame(last) { are_lines_tame(result) }

  if not have_same_parts(now, last) { return now }

  has_reset = has_bucket_or_count_fallen(now, last)
  for i in 0..now.size {
    edit line = now[i]
    has_restarted = if line.part.role == :value {
      line.value.is_below(last[i].value)
    } else {
      has_reset
    }

    if not has_restarted { line.value = line.value.minus(last[i].value) }
  }

  now
}

// A sum may fall by itself, since an observation may be negative.
fn has_bucket_or_count_fallen(now: [Line], last: [Line]) -> Bool {
  require now.size == last.size
  claim result == any i, line in now {
    line.part.role is :bucket | :bare_bucket | :count and line.value.is_less(last[i].value)
  }

  for i, line in now {
    if line.part.role is :bucket | :bare_bucket | :count and line.value.is_below(last[i].value) {
      return true
    }
  }

  false
}

// A total isn't finite if NaN or an infinity went into it, now or last time. That line keeps its
// plain sum, as a quantile does.
fn use_totals(edit sums: List<Reading>, totals: [Line], kind: Kind) -> Number {
  require sums.size == totals.size
  claim parts_match(sums, old sums)
  claim every i, sum in sums {
    sum.value
      == if sum.part.role != :quantile
          and totals[i].value is :finite(_)
          and (old sums)[i].value is :finite(_) {
            totals[i].value
          } else {
            (old sums)[i].value
          }
  }

  claim result is :finite(_)
    and result.amount() == counted_in(sums, kind) - counted_in(old sums, kind)

  var carried = number.zero()
  for i, total in totals {
    edit sum = sums[i]
    beyond = total.value.minus(sum.value)
    if sum.part.role == :quantile or beyond is not :finite(_) { continue }

    sum.value = total.value
    if kind == :counter or sum.part.role == :count { carried = carried.plus(beyond) }
  }

  carried
}
