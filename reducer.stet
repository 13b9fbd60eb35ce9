// Rewrites a page of Prometheus text metrics so that each family fits its allowance of series.

// The page comes from a service that we don't control, so every index and conversion has to be
// proved.
must only panic explicitly

import ./src/decision { decide }
import ./src/family { Family }
import ./src/history as histories { History, Past }
import ./src/page as pages { BadPage }
import ./src/policy { Policy }
import ./src/report { FamilyReport }
import ./src/scrape { Verdict, judge, remember }
import ./src/write

pub data Reduction {
  // The reduced page.
  page: Text,
  // What was changed and why, for a person to read.
  explanation: Text,
  // A report on every family, in the order that they first appeared.
  families: List<FamilyReport>,
}

// A reduced page, and the history to pass in with the same service's next one.
pub data Scrape { reduction: Reduction, history: List<u8> }

// Why nothing could be reduced. Lines are counted from 1.
pub type Problem = bad_page(PageProblem) | bad_policy(Text) | bad_history
pub data PageProblem { line_number: Size, message: Text }

export fn reduce(page: [u8], policy: Policy) -> Reduction fails Problem {
  // Only a bad policy or an unreadable page is refused, and any other page is reduced whole.
  claim succeeds == (policy.check() succeeds and pages.parse(page) succeeds)
  claim if succeeds {
    pages.parse(page) returns families and is_reduction(result, families, policy, none)
  }

  policy.check() catch bad { fail :bad_policy("{bad}") }
  families = pages.parse(page) catch bad { fail unreadable(bad) }
  (reduction, _) = reduce_families(families, policy, earlier: none)
  reduction
}

// Reduces one of a service's pages, which have to come in order. The first has an empty history.
export fn reduce_with_history(page: [u8], policy: Policy, history: [u8]) -> Scrape fails Problem {
  // A download that broke off inside a line, or before the first, never gets into a history.
  claim succeeds
    == (policy.check() succeeds
      and page.last() == '\n'
      and pages.parse(page) succeeds
      and histories.decode(history) is not none)
  claim if succeeds {
    pages.parse(page) returns families
      and histories.decode(history) is some(earlier)
      and is_reduction(result.reduction, families, policy, earlier)
      and result.history == histories.encode(reduce_families(families, policy, earlier).1)
  }

  policy.check() catch bad { fail :bad_policy("{bad}") }
  families = pages.parse_complete(page) catch bad { fail unreadable(bad) }
  earlier = histories.decode(history) else fail :bad_history
  (reduction, next) = reduce_families(families, policy, earlier)
  Scrape { reduction, history: histories.encode(next) }
}

fn unreadable(bad: BadPage) -> Problem {
  :bad_page(PageProblem { line_number: bad.line_number, message: bad.mistake.message })
}

// Also returns the next history. That's left empty if the caller keeps none, since it would take as
// much memory as the page does.
fn reduce_families(
  families: [Family],
  policy: Policy,
  earlier: read History?,
) -> (Reduction, History) {
  from families, earlier

  // Every family is reported, and is within its allowance unless the report says that it's
  // withheld.
  claim result.0.families.size == families.size
  claim every i, family in families { is_accounted_for(family, result.0.families[i], policy) }

  // The page, the reports and the next history come from the same verdicts.
  claim is_reduction(result.0, families, policy, earlier)
  claim if earlier is some(known) { is_history_of(result.1, families, policy, known) }

  var output = "", reports = List<FamilyReport>(), next = History {}
  for done, family in families {
    invariant output.bytes == page_text(families[..done], policy, earlier)
    invariant are_reports(reports, families[..done], policy, earlier)
    invariant if earlier is some(known) { is_history_of(next, families[..done], policy, known) }

    past = earlier?.families.get(family.name)
    verdict = judge(family, policy, past)
    write.add_family(edit output, family, verdict.decision)
    reports.push(report.describe(family, policy.allowance_for(family.name), verdict))

    if earlier is not none and remember(family, verdict.decision, past) is some(kept) {
      next.families.put(family.name, kept)
    }
  }

  (Reduction { page: output, explanation: report.explain(reports), families: reports }, next)
}

spec fn is_accounted_for(family: Family, account: FamilyReport, policy: Policy) -> Bool {
  account.name == family.name
    and (account.outcome is :withheld(_)
      or account.series_after <= policy.allowance_for(family.name))
}

// With no history, a family gets what `decide` says, and is neither marked nor carries anything.
spec fn verdict_on(family: Family, policy: Policy, earlier: read History?) -> Verdict {
  known = earlier else return Verdict { decision: decide(family, policy) }
  judge(family, policy, known.families.get(family.name))
}

// The page holds what was decided for each family, in order, and nothing else. The reports say so.
spec fn is_reduction(
  reduction: Reduction,
  families: [Family],
  policy: Policy,
  earlier: read History?,
) -> Bool {
  reduction.page.bytes == page_text(families, policy, earlier)
    and are_reports(reduction.families, families, policy, earlier)
    and reduction.explanation == report.explain(reduction.families)
}

spec fn page_text(families: [Family], policy: Policy, earlier: read History?) -> [u8] {
  families.flat_map(
    family => write.family_text(family, verdict_on(family, policy, earlier).decision)
  )
}

spec fn are_reports(
  reports: [FamilyReport],
  families: [Family],
  policy: Policy,
  earlier: read History?,
) -> Bool {
  reports.size == families.size and every i, family in families {
    reports[i].is_true_of(
      family,
      policy.allowance_for(family.name),
      verdict_on(family, policy, earlier),
    )
  }
}

// The history has what's remembered of each of the page's families, and nothing else.
spec fn is_history_of(next: History, families: [Family], policy: Policy, earlier: History) -> Bool {
  (every family in families {
    memory_of(family, policy, earlier) is none or next.families.has(family.name)
  })
    and every name, past in next.families {
      any family in families {
        family.name == name
          and memory_of(family, policy, earlier) is some(kept)
          and identical(kept, past)
      }
    }
}

spec fn memory_of(family: Family, policy: Policy, earlier: History) -> Past? {
  remember(family, verdict_on(family, policy, earlier).decision, earlier.families.get(family.name))
}
