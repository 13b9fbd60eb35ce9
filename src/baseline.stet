// What a family's running totals go on from: the lines last written, and its series' last values.
//
// That's all of its history, with one exception. A summary can lose unwanted labels with no rule,
// but then one series mustn't be added to another, as it would be if one that has left were carried
// into a line. So a metric that held such a series is left out, and its other series count as new.

import ./family { Family, Metrics }
import ./history { Line, Lines, Past }
import ./label_lists { kept_labels, without }
import ./policy { Policy }
import ./syntax { Label }

// Some metrics, each known by its labels.
pub type MetricKeys = Set<List<Label>>

pub type Baseline {
  pub readonly past: read Past,
  // Those of the metrics last written that don't count.
  pub readonly left_out: MetricKeys,
  lost: Set<Str>,
}

pub fn Baseline.new(family: Family, policy: Policy, past: Past) -> Baseline {
  from past
  claim identical(result.past, past) and may_leave_out(result.left_out, past, family, policy)

  lost = Set.of(past.lost)
  var left_out: MetricKeys = Set()
  if family.kind() == :summary and policy.rule_for(family.name) is none {
    for labels, _ in past.series {
      if not family.metrics.has(labels) { left_out.add(without(labels, lost)) }
    }
  }

  Baseline { past, left_out, lost }
}

// Returns the lines of the metric that was last written at this position, unless it's left out.
pub fn Baseline.written_at(self, at: Size) -> [Line]? {
  require at < @past.written().size

  written = @past.written()
  if @left_out.has(written.key_at(at)) { none } else { written.value_at(at)[..] }
}

// Returns what the service last published with these labels, or no lines if they count as new.
pub fn Baseline.last_published(self, labels: [Label]) -> [Line] {
  from self

  if not @left_out.is_empty() and @left_out.has(without(labels, @lost)) { return [] }
  @past.series.get(labels) else []
}

// Only a summary with no rule leaves anything out, and only metrics that held a series that has
// left.
pub spec fn may_leave_out(
  left_out: MetricKeys,
  past: Past,
  family: Family,
  policy: Policy,
) -> Bool {
  every written in left_out {
    family.kind() == :summary
      and policy.rule_for(family.name) is none
      and held_a_leaver(written, past, family.metrics)
  }
}

// Whether a series that has left went into the metric that was last written with these labels.
spec fn held_a_leaver(written: [Label], past: Past, metrics: Metrics) -> Bool {
  any labels, _ in past.series {
    not metrics.has(labels) and kept_labels(labels, Set.of(past.lost)) == written
  }
}
