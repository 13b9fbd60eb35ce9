// Rewrites a page of Prometheus text metrics so that each family fits its allowance of series.

// The page comes from a service that we don't control, so every index and conversion has to be
// proved.
must only panic explicitly

import ./src/decision { decide }
import ./src/family { Family }
import ./src/history as histories { History, Past }
import ./src/page as pages
import ./src/policy { Policy }
import ./src/report { FamilyReport }
import ./src/scrape { Verdict, judge, remember }
import ./src/write

pub data Reduction {
  // The reduced page.
  page: Text,
  // What was changed and why, for a person to read.
  explanation: Text,
  // A report on every family, in the order that they first appeared.
  families: List<FamilyReport>,
}

// A reduced page, and the history to pass in with the same service's next one.
pub data Scrape { reduction: Reduction, history: List<u8> }

// Why nothing could be reduced. Lines are counted from 1.
pub type Problem = bad_page(PageProblem) | bad_policy(Text) | bad_history
pub data PageProblem { line_number: Size, message: Text }

export fn reduce(page: [u8], policy: Policy) -> Reduction fails Problem {
  // Only a bad policy or an unreadable page is refused, and any other page is reduced whole.
  claim succeeds == (policy.check() succeeds and pages.parse(page) succeeds)
  claim if succeeds {
    pages.parse(page) returns families and is_reduction(result, families, policy)
  }

  reduce_families(read_input(page, policy, needs_last_newline: false), policy)
}

// Reduces one of a service's pages, which have to come in order. The first has an empty history.
export fn reduce_with_history(page: [u8], policy: Policy, history: [u8]) -> Scrape fails Problem {
  // A download that broke off inside a line, or before the first, never gets into a history.
  claim succeeds
    == (policy.check() succeeds
      and page.last() == '\n'
      and pages.parse(page) succeeds
      and histories.decode(history) is not none)
  claim if succeeds {
    pages.parse(page) returns families
      and histories.decode(history) is some(earlier)
      and is_reduction_after(result.reduction, families, policy, earlier)
      and result.history == histories.encode(reduce_after(families, policy, earlier).1)
  }

  families = read_input(page, policy, needs_last_newline: true)
  earlier = histories.decode(history) else fail :bad_history
  (reduction, next) = reduce_after(families, policy, earlier)
  Scrape { reduction, history: histories.encode(next) }
}

fn read_input(page: [u8], policy: Policy, needs_last_newline: Bool) -> List<Family> fails Problem {
  from page

  policy.check() catch bad { fail :bad_policy("{bad}") }
  {
    if needs_last_newline { pages.check_ending(page) }
    pages.parse(page)
  } catch bad {
    fail :bad_page(PageProblem { line_number: bad.line_number, message: bad.mistake.message })
  }
}

fn reduce_families(families: [Family], policy: Policy) -> Reduction {
  // Every family is reported, and is within its allowance unless the report says that it's
  // withheld.
  claim result.families.size == families.size
  claim every i, family in families { is_accounted_for(family, result.families[i], policy) }

  // The page and the reports come from the same decisions.
  claim is_reduction(result, families, policy)

  var output = "", reports = List<FamilyReport>()
  for done, family in families {
    invariant output.bytes == page_text(families[..done], policy)
    invariant are_reports(reports, families[..done], policy)

    decided = decide(family, policy)
    write.add_family(edit output, family, decided)
    reports.push(report.describe(family, policy.allowance_for(family.name), decided))
  }

  Reduction { page: output, explanation: report.explain(reports), families: reports }
}

// Also returns the next history.
fn reduce_after(families: [Family], policy: Policy, earlier: History) -> (Reduction, History) {
  from families, earlier
  claim is_reduction_after(result.0, families, policy, earlier)
  claim is_history_of(result.1, families, policy, earlier)

  var output = "", reports = List<FamilyReport>(), next = History {}
  for done, family in families {
    invariant output.bytes == page_text_after(families[..done], policy, earlier)
    invariant are_reports_after(reports, families[..done], policy, earlier)
    invariant is_history_of(next, families[..done], policy, earlier)

    past = earlier.families.get(family.name)
    verdict = judge(family, policy, past)
    write.add_family(edit output, family, verdict.decision)
    reports.push(FamilyReport {
      ..report.describe(family, policy.allowance_for(family.name), verdict.decision),
      carried: "{verdict.carried}",
      started_afresh: verdict.started_afresh,
    })

    if remember(family, verdict.decision, past) is some(kept) {
      next.families.put(family.name, kept)
    }
  }

  (Reduction { page: output, explanation: report.explain(reports), families: reports }, next)
}

spec fn is_accounted_for(family: Family, account: FamilyReport, policy: Policy) -> Bool {
  account.name == family.name
    and (account.outcome is :withheld(_)
      or account.series_after <= policy.allowance_for(family.name))
}

// The page holds what was decided for each family, in order, and nothing else. The reports say so.
spec fn is_reduction(reduction: Reduction, families: [Family], policy: Policy) -> Bool {
  reduction.page.bytes == page_text(families, policy)
    and are_reports(reduction.families, families, policy)
    and reduction.explanation == report.explain(reduction.families)
}

spec fn page_text(families: [Family], policy: Policy) -> [u8] {
  families.flat_map(family => write.family_text(family, decide(family, policy)))
}

spec fn are_reports(reports: [FamilyReport], families: [Family], policy: Policy) -> Bool {
  reports.size == families.size and every i, family in families {
    reports[i].is_true_of(family, policy.allowance_for(family.name), decide(family, policy))
      and reports[i].carried == "0"
      and not reports[i].started_afresh
  }
}

spec fn verdict_on(family: Family, policy: Policy, earlier: History) -> Verdict {
  judge(family, policy, earlier.families.get(family.name))
}

// As `is_reduction`, for a page that has a history.
spec fn is_reduction_after(
  reduction: Reduction,
  families: [Family],
  policy: Policy,
  earlier: History,
) -> Bool {
  reduction.page.bytes == page_text_after(families, policy, earlier)
    and are_reports_after(reduction.families, families, policy, earlier)
    and reduction.explanation == report.explain(reduction.families)
}

spec fn page_text_after(families: [Family], policy: Policy, earlier: History) -> [u8] {
  families.flat_map(
    family => write.family_text(family, verdict_on(family, policy, earlier).decision)
  )
}

spec fn are_reports_after(
  reports: [FamilyReport],
  families: [Family],
  policy: Policy,
  earlier: History,
) -> Bool {
  reports.size == families.size and every i, family in families {
    tells_of(reports[i], family, policy, verdict_on(family, policy, earlier))
  }
}

spec fn tells_of(account: FamilyReport, family: Family, policy: Policy, verdict: Verdict) -> Bool {
  account.is_true_of(family, policy.allowance_for(family.name), verdict.decision)
    and account.carried.bytes == verdict.carried.spelling()
    and account.started_afresh == verdict.started_afresh
}

// The history has what's remembered of each of the page's families, and nothing else.
spec fn is_history_of(next: History, families: [Family], policy: Policy, earlier: History) -> Bool {
  (every family in families {
    memory_of(family, policy, earlier) is none or next.families.has(family.name)
  })
    and every name, past in next.families {
      any family in families {
        family.name == name
          and memory_of(family, policy, earlier) is some(kept)
          and identical(kept, past)
      }
    }
}

spec fn memory_of(family: Family, policy: Policy, earlier: History) -> Past? {
  remember(family, verdict_on(family, policy, earlier).decision, earlier.families.get(family.name))
}
