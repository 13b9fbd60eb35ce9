// Decides what becomes of a family in the light of its history, and what to remember of it.

import ./carry { carry, has_running_totals }
import ./decision { Decision, Reduced, decide, is_in_float_range, reduce_again }
import ./family { Family }
import ./history { Past, values_of }
import ./number { Number }
import ./policy { Policy }

pub data Verdict {
  decision: Decision,
  carried: Number = number.zero(),
  started_afresh: Bool = false,
}

pub fn judge(family: Family, policy: Policy, past: read Past?) -> Verdict {
  from family, past

  if past is some(known) and not family.sample_lines.is_empty() {
    follow(family, policy, known) else start_afresh(family, policy)
  } else {
    Verdict { decision: decide(family, policy) }
  }
}

// Returns none if the family has to start afresh.
fn follow(family: Family, policy: Policy, past: Past) -> Verdict? {
  from family, past

  if family.kind() != past.kind { return none }

  var reduced = if past.lost.is_empty() {
    decision = decide(family, policy)
    :reduced(first) = decision else return Verdict { decision }
    first
  } else {
    try reduce_again(family, policy, past.lost)
  }

  if past.ran_out_of_steps { reduced.ran_out_of_steps = true }
  if not has_running_totals(family.kind()) { return Verdict { decision: :reduced(reduced) } }

  carried = carry(edit reduced.metrics, family, Set.of(reduced.removed), past)
  if not is_in_float_range(reduced.metrics) { return none }
  Verdict { decision: :reduced(reduced), carried }
}

fn start_afresh(family: Family, policy: Policy) -> Verdict {
  from family

  decision = decide(family, policy)
  started_afresh = decision is not :withheld(_)
  Verdict { decision, started_afresh }
}

// Returns what the next history holds for a family, if anything.
pub fn remember(family: Family, decision: Decision, past: read Past?) -> Past? {
  from family, decision, past

  if family.sample_lines.is_empty() { return none }
  if decision is :withheld(_) { return try past }

  var next = Past { kind: family.kind() }
  if has_running_totals(next.kind) { next.series = values_of(family.metrics) }
  if decision is :reduced(reduced) {
    next.lost = reduced.removed
    next.ran_out_of_steps = reduced.ran_out_of_steps
    if has_running_totals(next.kind) { next.combined = values_of(reduced.metrics) }
  }

  next
}
