// Plays a collector that scrapes one service.

import /reducer { reduce_with_history }
import /src/policy { FamilyPolicy, Policy, Rule }
import /src/report { FamilyReport }

pub data Collector {
  policy: Policy = Policy { allowance: 1, removable: ["user"] },
  history: List<u8> = [],
  // The last page's reports, and its explanation without the line of totals.
  reports: List<FamilyReport> = [],
  explained: Text = "",
}

// Returns the reduced page's samples, on one line and with ' for ".
pub fn Collector.scrape(edit self, page: Str) -> Text {
  scrape = reduce_with_history(page, @policy, @history)
  @history = scrape.history
  @reports = scrape.reduction.families
  @explained = scrape.reduction.explanation.lines()[1..].join("\n")
  scrape.reduction.page.lines()
    .filter(line => not line.starts_with("#"))
    .join("; ")
    .replace("\"", "'")
}

pub fn Collector.set_rule(edit self, name: Str, rule: Rule?) {
  @policy.families[name] = FamilyPolicy { rule }
}
