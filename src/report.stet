// Says what became of each family, as data for a program and in words for a person.

import ./decision { Decision, Reason }
import ./family { Family }
import ./syntax { Kind }

pub type Outcome = unchanged | withheld(Reason)

pub data FamilyReport {
  name: Text,
  kind: Kind,
  allowance: Int,
  series_before: Size,
  series_after: Size,
  outcome: Outcome,
}

pub fn describe(family: Family, allowance: Int, decision: Decision) -> FamilyReport {
  series_before = family.sample_lines.size
  (series_after, outcome) = match decision {
    :unchanged => (series_before, Outcome.unchanged)
    :withheld(reason) => (0, Outcome.withheld(reason))
  }

  FamilyReport {
    name: family.name,
    kind: family.kind(),
    allowance,
    series_before,
    series_after,
    outcome,
  }
}

// Returns a line of totals, and then a line for each family that was changed.
pub fn explain(reports: [FamilyReport]) -> Text {
  unchanged = reports.count(report => report.outcome is :unchanged)
  withheld = reports.count(report => report.outcome is :withheld(_))
  before = reports.sum(report => report.series_before)
  after = reports.sum(report => report.series_after)

  var text =
    "{before} series in, {after} out. Families: {unchanged} unchanged, {withheld} withheld.\n"
  for report in reports {
    change = match report.outcome {
      :unchanged => continue
      :withheld(reason) => "withheld, because {explain_reason(reason)}"
    }

    text.add(
      "{report.name} ({report.series_before} series, allowance {report.allowance}): {change}\n"
    )
  }

  text
}

fn explain_reason(reason: Reason) -> Text {
  match reason {
    :too_many_series(fewest) => "the labels that may not be removed still make {fewest} series"
    :malformed(flaw) => "line {flaw.line_number} {flaw.fault.message}"
  }
}
