// Decides what becomes of a family in the light of its history, and what to remember of it.

import ./baseline { Baseline, MetricKeys, may_leave_out }
import ./candidates { has_label }
import ./carry {
  all_of_a_counter_is_counted, same_lines_keep_places, tame_sums_are_finite, carry, has_not_fallen,
  has_running_totals, is_tame,
}
import ./decision {
  Decision, Reduced, decide, has_nothing_unwanted, has_page_values, is_in_float_range, keeps_limits,
  reduce_with_lost_labels,
}
import ./family { Family }
import ./history { Past, are_values_of, values_of }
import ./merge { are_combined, are_finite, total_of }
import ./number { Number }
import ./policy { Policy, Rule }

pub data Verdict {
  decision: Decision,
  // How far its lines are beyond the page's sums. It's none unless totals went on from a history.
  carried: Number? = none,
  started_afresh: Bool = false,
}

pub fn judge(family: Family, policy: Policy, past: read Past?) -> Verdict {
  from family, past
  claim is_safe(result.decision, family, policy)
  claim writes_nothing_unwanted(result.decision, family, policy)

  // With no history, afresh or withheld, a family gets the answer that it would without one.
  claim if past is none or result.started_afresh or result.decision is :withheld(_) {
    identical(result.decision, decide(family, policy)) and result.carried is none
  }

  claim if past is none or result.decision is :withheld(_) { not result.started_afresh }

  // Any other goes on from its history.
  claim if past is some(known)
      and not family.sample_lines.is_empty()
      and not result.started_afresh
      and result.decision is not :withheld(_) {
    goes_on_from(known, result.decision, family, policy)
  }

  claim differs_only_by_carrying(result, family, policy)

  if past is some(known) and not family.sample_lines.is_empty() {
    follow(family, policy, known) else start_afresh(family, policy)
  } else {
    Verdict { decision: decide(family, policy) }
  }
}

// No history gets a protected label removed, an allowance exceeded or different boundaries merged.
spec fn is_safe(decision: Decision, family: Family, policy: Policy) -> Bool {
  match decision {
    :unchanged =>
      family.flaw is none and family.sample_lines.size <= policy.allowance_for(family.name)
    :reduced(reduced) => keeps_limits(reduced, family, policy)
    :withheld(_) => true
  }
}

spec fn writes_nothing_unwanted(decision: Decision, family: Family, policy: Policy) -> Bool {
  match decision {
    :unchanged => has_nothing_unwanted(family.metrics, family.name, policy)
    :reduced(reduced) => has_nothing_unwanted(reduced.metrics, family.name, policy)
    :withheld(_) => true
  }
}

// The family has its old type, its lost labels and its mark, and its totals haven't fallen.
spec fn goes_on_from(past: Past, decision: Decision, family: Family, policy: Policy) -> Bool {
  :reduced(reduced) = decision else return family.kind() == past.kind and past.lost.is_empty()
  family.kind() == past.kind
    and reduced.removed.size >= past.lost.size
    and reduced.removed[..past.lost.size] == past.lost
    and (reduced.ran_out_of_steps or not past.ran_out_of_steps)
    and if family.kind() is :counter | :histogram | :summary and is_tame(family.metrics, past) {
      keeps_rising(reduced, past, family, policy)
    }
}

// No line falls below an earlier one, unless that may be left out.
spec fn keeps_rising(reduced: Reduced, past: Past, family: Family, policy: Policy) -> Bool {
  any left_out: MetricKeys {
    has_not_fallen(reduced.metrics, past.written(), Set.of(reduced.removed), left_out)
      and may_leave_out(left_out, past, family, policy)
  }
}

// Carrying is the only way that what's written may differ from the page.
spec fn differs_only_by_carrying(verdict: Verdict, family: Family, policy: Policy) -> Bool {
  entries = family.metrics.entry_list()
  carried = verdict.carried?.amount() else 0
  :reduced(reduced) = verdict.decision else return carried == 0
  match family.kind() {
    :counter => if are_finite(entries) {
      total_of(reduced.metrics.entry_list()) - carried == total_of(entries)
    }
    :gauge | :untyped => carried == 0 and has_page_values(reduced, family, policy)
    :histogram | :summary => true  // These are only tested.
  }
}

// Returns none if the family has to start afresh.
fn follow(family: Family, policy: Policy, past: Past) -> Verdict? {
  from family, past
  claim if result is some(verdict) {
    is_safe(verdict.decision, family, policy)
      and writes_nothing_unwanted(verdict.decision, family, policy)
      and differs_only_by_carrying(verdict, family, policy)
      and not verdict.started_afresh
      and if verdict.decision is :withheld(_) {
        identical(verdict.decision, decide(family, policy))
      } else {
        goes_on_from(past, verdict.decision, family, policy)
      }
  }

  if family.kind() != past.kind { return none }

  var reduced = if past.lost.is_empty() {
    decision = decide(family, policy)
    :reduced(first) = decision else return Verdict { decision }
    first
  } else {
    try reduce_with_lost_labels(family, policy, past.lost)
  }

  if past.ran_out_of_steps { reduced.ran_out_of_steps = true }
  if not has_running_totals(family.kind()) { return Verdict { decision: :reduced(reduced) } }

  carried = carry_over(edit reduced, family, policy, past)
  if not is_in_float_range(reduced.metrics) { return none }
  Verdict { decision: :reduced(reduced), carried }
}

fn carry_over(edit reduced: Reduced, family: Family, policy: Policy, past: Past) -> Number {
  proved require keeps_limits(reduced, family, policy) and has_page_values(reduced, family, policy)
  claim keeps_limits(reduced, family, policy)
  claim every name: Str {
    has_label(reduced.metrics, name) == has_label(old reduced.metrics, name)
  }

  claim reduced.removed == old reduced.removed
    and reduced.ran_out_of_steps == old reduced.ran_out_of_steps
  claim if family.kind() == :counter {
    total_of(reduced.metrics.entry_list()) - result.amount()
      == total_of((old reduced.metrics).entry_list())
  }

  claim if is_tame(family.metrics, past) { keeps_rising(reduced, past, family, policy) }

  spec sums = reduced.metrics
  removed = Set.of(reduced.removed)
  carried = carry(edit reduced.metrics, family, removed, Baseline.new(family, policy, past))

  spec rule = if family.kind() is :counter | :histogram {
    Rule.sum
  } else {
    policy.rule_for(family.name) else :sum
  }

  // A family that was only relabeled has totals, whatever its rule is.
  spec used = if are_combined(sums, family.metrics.entry_list(), removed, rule) {
    rule
  } else {
    Rule.sum
  }

  proof tame_sums_are_finite(family.metrics, sums, removed, used)
  proof same_lines_keep_places(family.metrics, sums, reduced.metrics, removed)
  proof all_of_a_counter_is_counted(sums)

  carried
}

fn start_afresh(family: Family, policy: Policy) -> Verdict {
  from family

  decision = decide(family, policy)
  started_afresh = decision is not :withheld(_)
  Verdict { decision, started_afresh }
}

// Returns what the next history holds for a family, if anything.
pub fn remember(family: Family, decision: Decision, past: read Past?) -> Past? {
  from family, decision, past
  claim if family.sample_lines.is_empty() {
    result is none
  } else if decision is :withheld(_) {
    (result is none) == (past is none)
      and if result is some(kept) and past is some(known) { identical(kept, known) }
  } else {
    result is some(next) and is_record_of(next, family, decision)
  }

  if family.sample_lines.is_empty() { return none }
  if decision is :withheld(_) { return try past }

  var next = Past { kind: family.kind() }
  if has_running_totals(next.kind) { next.series = values_of(family.metrics) }
  if decision is :reduced(reduced) {
    next.lost = reduced.removed
    next.ran_out_of_steps = reduced.ran_out_of_steps
    if has_running_totals(next.kind) { next.combined = values_of(reduced.metrics) }
  }

  next
}

// It holds this page's values, and those that were written, and nothing from any earlier page.
spec fn is_record_of(past: Past, family: Family, decision: Decision) -> Bool {
  has_values = family.kind() is :counter | :histogram | :summary
  past.kind == family.kind()
    and (if has_values {
      are_values_of(past.series, family.metrics)
    } else {
      past.series.size == 0
    })
    and if decision is :reduced(reduced) {
      past.lost == reduced.removed
        and past.ran_out_of_steps == reduced.ran_out_of_steps
        and if has_values {
          are_values_of(past.combined, reduced.metrics)
        } else {
          past.combined.size == 0
        }
    } else {
      past.lost.is_empty() and not past.ran_out_of_steps and past.combined.size == 0
    }
}
