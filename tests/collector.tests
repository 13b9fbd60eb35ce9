// Plays a collector that scrapes one service.

import /reducer { reduce_with_history }
import /src/policy { FamilyPolicy, Policy, Rule }
import /src/report { FamilyReport }
import ./pages { counter }

pub data Collector {
  policy: Policy = Policy { allowance: 1, removable: ["user"] },
  history: List<u8> = [],
  // The last page's reports, and its explanation without the line of totals.
  reports: List<FamilyReport> = [],
  explained: Text = "",
}

// Returns the reduced page's samples, on one line and with ' for ".
pub fn Collector.scrape(edit self, page: Str) -> Text {
  scrape = reduce_with_history(page, @policy, @history)
  @history = scrape.history
  @reports = scrape.reduction.families
  @explained = scrape.reduction.explanation.lines()[1..].join("\n")
  scrape.reduction.page.lines()
    .filter(line => not line.starts_with("#"))
    .join("; ")
    .replace("\"", "'")
}

pub fn Collector.set_rule(edit self, name: Str, rule: Rule?) {
  @policy.families[name] = FamilyPolicy { rule }
}

pub fn Collector.carried(self) -> Text { @reports[0].carried }

// Returns just the reduced page's values.
pub fn Collector.values(edit self, page: Str) -> Text {
  @scrape(page).split(';').map(line => line.cut_last(' ').1 else "").join(" ")
}

// It has room to spare, and `user` is unwanted.
pub fn without_user() -> Collector {
  Collector { policy: Policy { allowance: 10, unwanted: ["user"] } }
}

// Its counter has lost `user`, and carries 7.
pub fn after_a_user_left() -> Collector {
  var collector = Collector {}
  expect collector.scrape(counter("a 5, b 7")) == "c 12"
  expect collector.scrape(counter("a 6, d 1")) == "c 14"
  collector
}
