// Builds short pages for the other tests, and reads what the library makes of them.

import /reducer { Reduction, reduce }
import /src/policy { FamilyPolicy, Policy, Rule }
import /src/syntax { Sample }

// The tests write ' for " in label values, which makes the pages easier to read.
pub fn page_of(lines: [Str]) -> Text { lines.map(line => line.replace("'", "\"") + "\n").join("") }

// "a 5, b/200 7" gives user a the value 5, and user b with code 200 the value 7.
pub fn plain(kind: Str, name: Str, series: Str) -> Text {
  var page = "# TYPE {name} {kind}\n"
  for item in series.split(',') {
    [who, value] = item.words().list() else continue
    (user, code) = who.cut('/')
    page.add("{name}\{user=\"{user}\",code=\"{code else ""}\"} {value}\n")
  }

  page
}

pub fn counter(series: Str) -> Text { plain("counter", "c", series) }

// One user's lines of the histogram h. The values are its two buckets, its sum and its count.
pub fn histogram(user: Str, values: Str, bound: Str = "1") -> Text {
  [low, all, sum, count] = values.words().list() else panic("a histogram has four values")
  "# TYPE h histogram\n"
    + "h_bucket\{user=\"{user}\",le=\"{bound}\"} {low}\n"
    + "h_bucket\{user=\"{user}\",le=\"+Inf\"} {all}\n"
    + "h_sum\{user=\"{user}\"} {sum}\n"
    + "h_count\{user=\"{user}\"} {count}\n"
}

// One user's lines of the summary s.
pub fn summary(user: Str, count: Int, sum: Int? = none, quantile: Int? = none) -> Text {
  var page = "# TYPE s summary\n"
  if quantile is some(value) { page.add("s\{user=\"{user}\",quantile=\"0.9\"} {value}\n") }
  if sum is some(value) { page.add("s_sum\{user=\"{user}\"} {value}\n") }
  page + "s_count\{user=\"{user}\"} {count}\n"
}

pub fn label(sample: Sample, name: Str) -> Str? {
  (try sample.labels.first_where(each => each.name == name)).value
}

// The explanation's words for why a page's one family was withheld, if it was.
pub fn why_withheld(reduction: Reduction) -> Text? {
  (try reduction.explanation.cut_text("withheld, because ").1).trim()
}

// The page that's left of a family `m` that may lose the label `u`, or else why it's withheld.
pub fn without_u(lines: [Str], allowance: Int, rule: Rule?) -> Text {
  families = Map.of_pairs<Text, FamilyPolicy>([("m", FamilyPolicy { rule })])
  reduction = reduce(page_of(lines), Policy { allowance, removable: ["u"], families })
  why_withheld(reduction) else reduction.page
}

// The same for two lines that have room for one, but without the TYPE line.
pub fn combined(kind: Str, rule: Rule?, first: Str, second: Str) -> Text {
  header = "# TYPE m {kind}"
  without_u([header, first, second], 1, rule).trim_prefix(header).trim()
}
