// Decides what becomes of one family.

import ./family { Family, Flaw }
import ./policy { Policy }

// Why a family is left off the page.
pub type Reason =
  // It has this many series even without all the labels that may be removed.
  | too_many_series(Size)
  | malformed(Flaw)

pub type Decision = unchanged | withheld(Reason)

pub fn decide(family: Family, policy: Policy) -> Decision {
  if family.flaw is some(flaw) { return :withheld(:malformed(flaw)) }
  if family.sample_lines.size <= policy.allowance_for(family.name) { return :unchanged }
  :withheld(:too_many_series(family.sample_lines.size))
}
