// What a history does to a family's labels, and when the family starts afresh.

import /reducer { reduce }
import /src/policy { Policy }
import ./collector { Collector, after_a_user_left }
import ./pages { counter, histogram, page_of, plain }

test "a lost label stays removed from a family that would fit" {
  kind = each("gauge", "untyped")
  var collector = Collector {}
  collector.set_rule("g", :sum)
  expect collector.scrape(plain(kind, "g", "a 5, b 7")) == "g 12"
  expect collector.scrape(plain(kind, "g", "a 6")) == "g 6"
  expect collector.explained == "g (1 series, allowance 1): reduced to 1 by removing user"

  // It isn't forgotten on a page that doesn't use it, or that has no TYPE line for an untyped
  // family.
  expect collector.scrape(if kind == "gauge" { "# TYPE g gauge\ng 1.0\n" } else { "g 1.0\n" })
    == "g 1"
  expect collector.scrape(plain(kind, "g", "a 6")) == "g 6"
}

test "labels that go later are reported after the earlier ones" {
  var collector = Collector { policy: Policy { allowance: 1, removable: ["user", "code"] } }
  collector.set_rule("g", :max)
  expect collector.scrape(plain("gauge", "g", "a/200 5, a/500 7")) == "g\{user='a'} 7"
  expect collector.scrape(plain("gauge", "g", "a/200 5, b/200 6")) == "g 6"
  expect collector.reports[0].outcome == :reduced(["code", "user"])
}

test "lost labels are reported first, then unwanted ones, and then those that are chosen" {
  policy = Policy { allowance: 2, removable: ["user", "path", "code"] }
  var collector = Collector { policy }
  _ = collector.scrape(page_of([
    `# TYPE c counter`,
    `c{user='a',pod='p',path='/x',code='200'} 1`,
    `c{user='b',pod='p',path='/x',code='200'} 2`,
    `c{user='a',pod='p',path='/x',code='500'} 4`,
  ]))
  expect collector.reports[0].outcome == :reduced(["user"])

  collector.policy.unwanted = ["pod"]
  page = page_of([
    `# TYPE c counter`,
    `c{user='a',pod='p',path='/x',code='200'} 3`,
    `c{user='b',pod='q',path='/y',code='200'} 10`,
    `c{user='a',pod='p',path='/x',code='500'} 1`,
  ])
  expect collector.scrape(page) == `c{code='200'} 15; c{code='500'} 5`
  expect collector.explained
    == "c (3 series, allowance 2): reduced to 2 by removing user, pod, path; carried 6"
}

test "a mark for steps stays, and a family that fits without its lost labels isn't searched" {
  var collector = Collector { policy: Policy { allowance: 1, removable: ["*"] } }
  first_steps: u32 = each(0, 256)
  collector.policy.max_search_steps = first_steps
  _ = collector.scrape(counter("a/200 5, b/200 7"))

  collector.policy.max_search_steps = 256 - first_steps
  for _ in 0..2 {
    _ = collector.scrape(counter("a/200 5, b/200 7"))
    expect collector.reports[0].ran_out_of_steps == (first_steps == 0)
  }
}

test "a family with no series on a page is forgotten" {
  var collector = Collector {}
  _ = collector.scrape(counter("a 5, b 7"))
  expect collector.scrape(each("", "# TYPE c counter", "# TYPE c gauge", "# HELP c Calls") + "\n")
    == ""
  expect collector.explained == ""
  expect collector.scrape(counter("b 9")) == "c\{user='b',code=''} 9"
  expect collector.explained == ""
}

test "a family starts afresh if its type changes" {
  // It's been left alone, has lost a label, or carries something too.
  var collector = Collector {}
  pages: List<Str> = each(["a 5"], ["a 5, b 7"], ["a 5, b 7", "a 6, d 1"])
  for series in pages { _ = collector.scrape(counter(series)) }

  expect collector.scrape(plain("gauge", "c", "a 6")) == "c\{user='a',code=''} 6"
  expect collector.explained == "c (1 series, allowance 1): unchanged; started afresh"
  expect collector.reports[0].started_afresh

  _ = collector.scrape(plain("gauge", "c", "a 6"))
  expect collector.explained == ""
}

test "a family starts afresh if a lost label may no longer go, ahead of any mark for steps" {
  var collector = Collector {}
  _ = collector.scrape(counter("a 5, b 7"))
  collector.policy = Policy { allowance: 1, removable: ["code"], max_search_steps: 0 }
  expect collector.scrape(counter("a/200 1, a/500 2")) == "c\{user='a'} 3"
  expect collector.explained
    == "c (2 series, allowance 1): reduced to 1 by removing code; started afresh; the search ran out of steps"
}

test "protecting a lost label withholds the family, or starts it afresh" {
  var collector = after_a_user_left()
  collector.policy.protected = ["user"]
  expect collector.scrape(counter("a 6, d 1")) == ""
  expect collector.reports[0].outcome == :withheld(:too_many_series(2))
  expect not collector.reports[0].started_afresh

  collector = after_a_user_left()
  collector.policy = Policy { allowance: 2, removable: ["user"], protected: ["user"] }
  expect collector.values(counter("a 6, d 1")) == "6 1"
  expect collector.explained == "c (2 series, allowance 2): unchanged; started afresh"
}

test "a family starts afresh if it loses its rule, or its boundaries would meet" {
  var collector = Collector {}
  collector.set_rule("g", :sum)
  _ = collector.scrape(plain("gauge", "g", "a 5, b 7"))
  collector.set_rule("g", none)
  _ = collector.scrape(plain("gauge", "g", "a 6"))
  expect collector.explained == "g (1 series, allowance 1): unchanged; started afresh"

  collector.policy.allowance = 4
  _ = collector.scrape(histogram("a", "1 1 1 1") + histogram("b", "1 1 1 1"))
  collector.policy.allowance = 8
  _ = collector.scrape(histogram("a", "1 1 1 1", bound: "2") + histogram("b", "1 1 1 1"))
  expect collector.explained == "h (8 series, allowance 8): unchanged; started afresh"
}

test "a family that's withheld isn't marked, and keeps its history" {
  var collector = Collector {}
  _ = collector.scrape(counter("a 5, b 7"))
  before = collector.history

  page = each(
    counter("a 5, a 5"),
    counter("a/200 5, a/500 5"),
    counter("a 1e308, b 1e308"),
    plain("gauge", "c", "a 5, b 7"),
  )
  expect collector.scrape(page) == ""
  expect collector.reports == reduce(page, collector.policy).families
  expect collector.history == before
}

test "a label comes back once it's been protected for a page that fits, and not just for more room" {
  var collector = Collector {}
  _ = collector.scrape(counter("a 5, b 7"))
  collector.policy.allowance = 2
  expect collector.scrape(counter("a 5, b 7")) == "c 12"

  collector.policy.protected = ["user"]
  _ = collector.scrape(counter("a 5, b 7"))
  collector.policy.protected = []
  _ = collector.scrape(counter("a 5, b 7"))
  expect collector.reports[0].outcome == :unchanged
}
