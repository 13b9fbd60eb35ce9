// Decides what becomes of a family in the light of its history, and what to remember of it.

import ./decision { Decision, Reduced, decide, reduce_again }
import ./family { Family }
import ./history { Past }
import ./policy { Policy }

pub data Verdict { decision: Decision, started_afresh: Bool = false }

pub fn judge(family: Family, policy: Policy, past: read Past?) -> Verdict {
  from family, past

  if past is some(known) and not family.sample_lines.is_empty() {
    follow(family, policy, known) else start_afresh(family, policy)
  } else {
    Verdict { decision: decide(family, policy) }
  }
}

// Returns none if the family has to start afresh.
fn follow(family: Family, policy: Policy, past: Past) -> Verdict? {
  from family, past

  if family.kind() != past.kind { return none }
  if past.lost.is_empty() { return Verdict { decision: decide(family, policy) } }

  var reduced = try reduce_again(family, policy, past.lost)
  if past.ran_out_of_steps { reduced.ran_out_of_steps = true }
  Verdict { decision: :reduced(reduced) }
}

fn start_afresh(family: Family, policy: Policy) -> Verdict {
  from family

  decision = decide(family, policy)
  started_afresh = decision is not :withheld(_)
  Verdict { decision, started_afresh }
}

// Returns what the next history holds for a family, if anything.
pub fn remember(family: Family, decision: Decision, past: read Past?) -> Past? {
  from family, decision, past

  if family.sample_lines.is_empty() { return none }
  match decision {
    :unchanged => Past { kind: family.kind() }
    :reduced(reduced) => Past {
      kind: family.kind(),
      lost: reduced.removed,
      ran_out_of_steps: reduced.ran_out_of_steps,
    }
    :withheld(_) => try past
  }
}
