// Plays a collector that scrapes one service, and builds short pages for it.

import /reducer { reduce_with_history }
import /src/policy { FamilyPolicy, Policy, Rule }
import /src/report { FamilyReport }

pub data Collector {
  policy: Policy = Policy { allowance: 1, removable: ["user"] },
  history: List<u8> = [],
  // The last page's reports, and its explanation without the line of totals.
  reports: List<FamilyReport> = [],
  explained: Text = "",
}

// Returns the reduced page's samples, on one line and with ' for ".
pub fn Collector.scrape(edit self, page: Str) -> Text {
  scrape = reduce_with_history(page, @policy, @history)
  @history = scrape.history
  @reports = scrape.reduction.families
  @explained = scrape.reduction.explanation.lines()[1..].join("\n")
  scrape.reduction.page.lines()
    .filter(line => not line.starts_with("#"))
    .join("; ")
    .replace("\"", "'")
}

pub fn Collector.set_rule(edit self, name: Str, rule: Rule?) {
  @policy.families[name] = FamilyPolicy { rule }
}

// "a 5, b/200 7" gives user a the value 5, and user b with code 200 the value 7.
pub fn plain(kind: Str, name: Str, series: Str) -> Text {
  var page = "# TYPE {name} {kind}\n"
  for item in series.split(',') {
    [who, value] = item.words().list() else continue
    (user, code) = who.cut('/')
    page.add("{name}\{user=\"{user}\",code=\"{code else ""}\"} {value}\n")
  }

  page
}

pub fn counter(series: Str) -> Text { plain("counter", "c", series) }

// One user's lines of the histogram h. The values are its two buckets, its sum and its count.
pub fn histogram(user: Str, values: Str, bound: Str = "1") -> Text {
  [low, all, sum, count] = values.words().list() else panic("a histogram has four values")
  "# TYPE h histogram\n"
    + "h_bucket\{user=\"{user}\",le=\"{bound}\"} {low}\n"
    + "h_bucket\{user=\"{user}\",le=\"+Inf\"} {all}\n"
    + "h_sum\{user=\"{user}\"} {sum}\n"
    + "h_count\{user=\"{user}\"} {count}\n"
}
