// Makes a reduced family's totals go on from where they were, though series leave or restart.

import ./family { Family, Metrics, Reading, Role }
import ./history { Line, Lines, Past, lines_of }
import ./merge { without }
import ./number { Number }
import ./syntax { Kind, Label }

pub fn has_running_totals(kind: Kind) -> Bool { kind is :counter | :histogram | :summary }

// `sums` comes in with this page's plain sums. Each becomes what was last written for the lines
// that now go into it, plus its series' growth. Returns the amount to report as carried.
pub fn carry(edit sums: Metrics, family: Family, removed: Set<Str>, past: Past) -> Number {
  var totals: Lines = Map()
  for kept, readings in sums {
    totals.put(kept, readings.map(reading => Line { part: reading.part, value: number.zero() }))
  }

  for labels, lines in past.written() { add_lines(edit totals, without(labels, removed), lines) }
  for labels, readings in family.metrics {
    grown = growth(lines_of(readings), past.series.get(labels) else [])
    add_lines(edit totals, without(labels, removed), grown)
  }

  var carried = number.zero()
  for at in 0..sums.size {
    carried = carried.plus(use_totals(edit sums.value_at(at), totals.value_at(at), family.kind()))
  }

  carried
}

// Earlier lines are left out if they have nothing to go into, or couldn't be combined with it.
fn add_lines(edit totals: Lines, kept: [Label], lines: [Line]) {
  edit own = totals.get(kept) else return
  if not have_same_parts(own, lines) { return }
  for i in 0..lines.size { own[i].value = own[i].value.plus(lines[i].value) }
}

// `last` is empty for a metric that's new.
fn growth(take now: List<Line>, last: [Line]) -> List<Line> {
  if not have_same_parts(now, last) { return now }

  var has_reset = false
  for i, line in now {
    if line.part.role is :bucket | :bare_bucket | :count and line.value.is_below(last[i].value) {
      has_reset = true
    }
  }

  for i in 0..now.size {
    edit line = now[i]
    has_restarted = if line.part.role == :value {
      line.value.is_below(last[i].value)
    } else {
      has_reset
    }

    if not has_restarted { line.value = line.value.minus(last[i].value) }
  }

  now
}

fn have_same_parts(a: [Line], b: [Line]) -> Bool {
  if a.size != b.size { return false }
  for i in 0..a.size {
    if a[i].part != b[i].part { return false }
  }

  true
}

// A total isn't finite if NaN or an infinity went into it, now or last time. That line keeps its
// plain sum, as a quantile does.
fn use_totals(edit sums: List<Reading>, totals: [Line], kind: Kind) -> Number {
  require sums.size == totals.size

  var carried = number.zero()
  for i, total in totals {
    edit sum = sums[i]
    beyond = total.value.minus(sum.value)
    if sum.part.role == :quantile or beyond is not :finite(_) { continue }

    sum.value = total.value
    if kind == :counter or sum.part.role == :count { carried = carried.plus(beyond) }
  }

  carried
}
