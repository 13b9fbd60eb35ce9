// Says what became of each family, as data for a program and in words for a person.

import ./decision { Reason }
import ./family { Family, add_counts, count_readings, series_in }
import ./scrape { Verdict }
import ./syntax { Kind }

// `reduced` has the labels that were removed.
pub type Outcome = unchanged | reduced(List<Text>) | withheld(Reason)

pub data FamilyReport {
  name: Text,
  kind: Kind,
  allowance: Int,
  series_before: Size,
  series_after: Size,
  outcome: Outcome,
  // It was reduced after a search ran out of steps, so more steps might have saved a label.
  ran_out_of_steps: Bool = false,
  // How far its lines are beyond this page's sums, in exact digits. For a histogram or a summary,
  // that's just its counts.
  carried: Text = "0",
  // Its history couldn't be used, so it was treated as if it had none.
  started_afresh: Bool = false,
}

pub fn describe(family: Family, allowance: Int, verdict: Verdict) -> FamilyReport {
  claim result.is_true_of(family, allowance, verdict)

  series_before = family.sample_lines.size
  (series_after, outcome) = match verdict.decision {
    :unchanged => (series_before, Outcome.unchanged)
    :reduced(reduced) => {
      (count_readings(reduced.metrics), Outcome.reduced(reduced.removed.map(label => copy label)))
    }
    :withheld(reason) => (0, Outcome.withheld(reason))
  }

  FamilyReport {
    name: family.name,
    kind: family.kind(),
    allowance,
    series_before,
    series_after,
    outcome,
    ran_out_of_steps: verdict.decision is :reduced(reduced) and reduced.ran_out_of_steps,
    carried: if verdict.carried is some(amount) { "{amount}" } else { "0" },
    started_afresh: verdict.started_afresh,
  }
}

pub spec fn FamilyReport.is_true_of(
  self,
  family: Family,
  allowance: Int,
  verdict: Verdict,
) -> Bool {
  @name == family.name
    and @kind == (family.declared_kind else :untyped)
    and @allowance == allowance
    and @series_before == family.sample_lines.size
    and @ran_out_of_steps == (verdict.decision is :reduced(made) and made.ran_out_of_steps)
    and (if verdict.carried is some(amount) {
      @carried.bytes == amount.spelling()
    } else {
      @carried == "0"
    })
    and @started_afresh == verdict.started_afresh
    and match verdict.decision {
      :unchanged => @outcome is :unchanged and @series_after == @series_before
      :reduced(reduced) => {
        @outcome is :reduced(removed)
          and removed.size == reduced.removed.size
          and (every i, label in removed { label == reduced.removed[i] })
          and @series_after == series_in(reduced.metrics)
      }
      :withheld(reason) => @outcome == :withheld(reason) and @series_after == 0
    }
}

// Returns a line of totals, and then a line for each family that was changed or started afresh.
pub fn explain(reports: [FamilyReport]) -> Text {
  unchanged = reports.count(report => report.outcome is :unchanged)
  reduced = reports.count(report => report.outcome is :reduced(_))
  withheld = reports.count(report => report.outcome is :withheld(_))

  var before: Size = 0, after: Size = 0
  for report in reports {
    before = add_counts(before, report.series_before)
    after = add_counts(after, report.series_after)
  }

  var text = "{before} series in, {after} out. Families: {unchanged} unchanged, {reduced} reduced, {withheld} withheld.\n"
  for report in reports {
    change = match report.outcome {
      :unchanged if report.started_afresh => "unchanged"
      :unchanged => continue
      :reduced(removed) => "reduced to {report.series_after} by removing {name_labels(removed)}"
      :withheld(reason) => "withheld, because {explain_reason(reason, report.kind)}"
    }

    text.add(
      "{report.name} ({report.series_before} series, allowance {report.allowance}): {change}{marks(report)}\n"
    )
  }

  text
}

fn marks(report: FamilyReport) -> Text {
  var text = ""
  if report.carried != "0" { text.add("; carried {report.carried}") }
  if report.started_afresh { text.add("; started afresh") }
  if report.ran_out_of_steps { text.add("; the search ran out of steps") }
  text
}

// A family may lose a million labels, and its line still has to be readable.
const max_named_labels = 20

fn name_labels(labels: [Text]) -> Text {
  names = labels.first_items(max_named_labels).join(", ")
  others = labels.size - max_named_labels
  if others > 0 { "{names} and {others} more" } else { names }
}

fn explain_reason(reason: Reason, kind: Kind) -> Text {
  match reason {
    :too_many_series(fewest) => "the labels that may not be removed still make {fewest} series"
    :no_rule => "no rule is declared for combining its readings"
    :summed_quantiles if kind == :counter => "it's a counter, and quantiles can't be added"
    :summed_quantiles => "its rule is sum, and quantiles can't be added"
    :bounds_differ(:to_fit) =>
      "it only fits if series with different buckets or quantiles are combined"
    :bounds_differ(:to_lose_unwanted) =>
      "it can't lose its unwanted labels without combining different buckets or quantiles"
    :search_limit => "no labels to remove were found within max_search_steps"
    :out_of_range => "a total would be too large for a 64-bit float"
    :malformed(flaw) => "line {flaw.line_number} {flaw.fault.message}"
    :unwanted_but_protected => "it has a label that's both unwanted and protected"
  }
}
