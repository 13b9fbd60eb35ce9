// Labels that go from the first page on, whether or not their family fits.

import /reducer { reduce, reduce_with_history }
import /src/policy { FamilyPolicy, Policy }
import ./collector { Collector, without_user }
import ./pages { counter, histogram, page_of, plain }

// Reduces a first page, which gets the same answer with an empty history as with none.
fn first(edit collector: Collector, page: Str) -> Text {
  collector.history = []
  expect reduce(page, collector.policy) == reduce_with_history(page, collector.policy, []).reduction
  collector.scrape(page)
}

test "a star or a name that no label could have can't be unwanted" {
  bad: Text = each("*", "user id")
  policy = each(
    Policy { allowance: 10, unwanted: [bad] },
    Policy { allowance: 10, families: Map.of_pairs([("c", FamilyPolicy { unwanted: [bad] })]) },
  )
  expect reduce("up 1", policy) fails :bad_policy("\"{bad}\" isn't a label name")
  expect reduce_with_history("up 1", policy, []) fails :bad_policy(_)
}

test "a family that fits loses an unwanted label, unless it has no value for it" {
  var collector = without_user()
  page = counter("a/200 5, b/200 7")
    + page_of([`c{code='200'} 1`, `c{user='a',code='500'} 2`, `up{job='x',user=''} 1.0`])
  expect first(edit collector, page) == `c{code='200'} 13; c{code='500'} 2; up{job='x',user=''} 1.0`
  expect collector.explained == "c (4 series, allowance 10): reduced to 2 by removing user"
  expect collector.reports[1].outcome == :unchanged
}

test "a family's list adds to the policy's, and it's reduced even if it has as many series" {
  var collector = without_user()
  collector.policy.families["c"] = FamilyPolicy { unwanted: ["pod"] }
  page = page_of([
    `# TYPE c counter`,
    `c{pod='p'} 1.5e3`,
    `# TYPE d counter`,
    `d{pod='p',user='a'} 1`,
    `d{pod='q',user='a'} 2`,
  ])
  expect first(edit collector, page) == `c 1500; d{pod='p'} 1; d{pod='q'} 2`
  expect collector.explained.lines() == [
    "c (1 series, allowance 10): reduced to 1 by removing pod",
    "d (2 series, allowance 10): reduced to 2 by removing user",
  ]

  expect first(edit collector, page_of([`# TYPE c counter`, `c{pod='p',user='a'} 1`])) == "c 1"
  collector.policy.unwanted = []
  expect first(edit collector, page_of([`# TYPE c counter`, `c{pod='p',user='a'} 1`]))
    == `c{user='a'} 1`
}

test "unwanted labels take no steps, and more are chosen from the rest" {
  page = page_of([
    `# TYPE c counter`,
    `c{user='a',pod='p',path='/x',code='200'} 1`,
    `c{user='b',pod='q',path='/y',code='200'} 2`,
    `c{user='b',pod='q',path='/y',code='500'} 4`,
  ])
  policy = Policy { allowance: 3, unwanted: ["user", "pod"], removable: ["path", "code"] }

  var collector = Collector { policy: Policy { ..policy, max_search_steps: each(0, 1, 256) } }
  _ = first(edit collector, page)
  expect collector.explained == "c (3 series, allowance 3): reduced to 3 by removing pod, user"

  collector.policy = Policy { ..policy, allowance: 2, max_search_steps: each(2, 256) }
  expect first(edit collector, page) == `c{code='200'} 3; c{code='500'} 4`
  expect collector.explained
    == "c (3 series, allowance 2): reduced to 2 by removing pod, user, path"

  collector.policy.removable = []
  expect first(edit collector, page) == ""
  expect collector.reports[0].outcome == :withheld(:too_many_series(3))
  expect collector.explained.ends_with("the labels that may not be removed still make 3 series")
}

test "histograms are added without an unwanted label, but only if their boundaries match" {
  var collector = without_user()
  a = histogram("a", "1 10 30.5 10")
  expect first(edit collector, a + histogram("b", "2 2 0.25 2"))
    == `h_bucket{le='1'} 3; h_bucket{le='+Inf'} 12; h_sum 30.75; h_count 12`

  expect first(edit collector, a + histogram("b", "2 2 0.25 2", bound: "2")) == ""
  expect collector.reports[0].outcome == :withheld(:bounds_differ(:to_lose_unwanted))
}

test "boundaries that would meet without an unwanted label aren't blamed on the allowance" {
  allowance = each(1, 10, 1_000_000)
  var collector = Collector { policy: Policy { allowance, unwanted: ["pod"] } }
  page = page_of([`# TYPE h histogram`, `h_bucket{pod='a',le='1'} 1`, `h_bucket{pod='b',le='2'} 1`])
  expect first(edit collector, page) == ""
  expect collector.explained
    == "h (2 series, allowance {allowance}): withheld, because it can't lose its unwanted labels "
      + "without combining different buckets or quantiles"
}

test "other readings that meet need a rule, and no total may be too large" {
  var collector = without_user()
  expect first(edit collector, plain("gauge", "g", "a 5, b 7")) == ""
  expect collector.reports[0].outcome == :withheld(:no_rule)

  collector.set_rule("g", :max)
  expect first(edit collector, plain("gauge", "g", "a 5, b 7")) == "g 7"

  expect first(edit collector, counter("a 1e308, b 1e308")) == ""
  expect collector.reports[0].outcome == :withheld(:out_of_range)
}

test "a family is withheld if it has a label that's both unwanted and protected" {
  var collector = without_user()
  if each(true, false) {
    collector.policy.protected = ["user"]
  } else {
    collector.policy.families["c"] = FamilyPolicy { protected: ["user"] }
  }

  expect first(edit collector, counter("a 5") + "up 1\n") == "up 1"
  expect collector.explained
    == "c (1 series, allowance 10): withheld, because it has a label that's both unwanted and protected"
  expect first(edit collector, counter("/200 5")) == `c{user='',code='200'} 5`
}

test "le and quantile are protected from the list too, whether or not they hold a bound" {
  (label, kind, lines): (Text, Text, List<Str>) = each(
    ("le", "histogram", [`m_bucket{le='1'} 1`]),
    ("le", "counter", [`m{le='1'} 1`, `m{le='2'} 1`]),
    ("le", "counter", [`m{le='low'} 1`]),
    ("quantile", "summary", [`m{quantile='0.5'} 1`]),
    ("quantile", "histogram", [`m_count{quantile='0.5'} 1`]),
  )
  var collector = Collector { policy: Policy { allowance: 10, unwanted: [label] } }
  expect first(edit collector, "# TYPE m {kind}\n{page_of(lines)}up 1\n") == "up 1"
  expect collector.reports[0].outcome == :withheld(:unwanted_but_protected)
}

test "a label that becomes unwanted is lost, and once it isn't, stays lost only if it's removable" {
  var collector = Collector { policy: Policy { allowance: 10 } }
  _ = collector.scrape(counter("a 5, b 7"))
  expect collector.reports[0].outcome == :unchanged

  collector.policy.unwanted = ["user"]
  expect collector.scrape(counter("a 6, d 1")) == "c 14"
  expect collector.explained
    == "c (2 series, allowance 10): reduced to 1 by removing user; carried 7"

  collector.policy = each(
    Policy { allowance: 10, removable: ["user"] },
    Policy { allowance: 10, unwanted: ["user"] },
    Policy { allowance: 10 },
  )
  third = collector.scrape(counter("a 8"))
  if collector.policy == (Policy { allowance: 10 }) {
    expect third == `c{user='a',code=''} 8`
    expect collector.explained == "c (1 series, allowance 10): unchanged; started afresh"
  } else {
    expect third == "c 16"
    expect collector.explained
      == "c (1 series, allowance 10): reduced to 1 by removing user; carried 8"
  }
}

test "a label that becomes unwanted is reported after those that were lost" {
  var collector = Collector { policy: Policy { allowance: 2, removable: ["user"] } }
  page = page_of([
    `# TYPE c counter`,
    `c{user='a',pod='p'} 1`,
    `c{user='b',pod='p'} 2`,
    `c{user='d',pod='q'} 4`,
  ])
  expect collector.scrape(page) == `c{pod='p'} 3; c{pod='q'} 4`

  collector.policy.unwanted = each(["pod"], ["pod", "user", "pod", "zone"])
  expect collector.scrape(page_of([`# TYPE c counter`, `c{user='a',pod='p'} 3`])) == "c 9"
  expect collector.explained
    == "c (1 series, allowance 2): reduced to 1 by removing user, pod; carried 6"
}

test "an unwanted label that was lost isn't forgotten on a page that doesn't have it" {
  var collector = without_user()
  _ = collector.scrape(counter("a 5"))
  expect collector.scrape(counter("/ 1")) == "c 6"
  expect collector.reports[0].outcome == :reduced(["user"])
}

test "protecting a lost label that's still unwanted withholds its family, and keeps its history" {
  var collector = without_user()
  _ = collector.scrape(counter("a 5, b 7"))
  collector.policy.protected = ["user"]
  expect collector.scrape(counter("a 6")) == ""
  expect collector.reports[0].outcome == :withheld(:unwanted_but_protected)

  collector.policy.protected = []
  expect collector.scrape(counter("a 6")) == "c 13"
}

test "a family needs no rule to lose an unwanted label if nothing meets, and it fits" {
  var collector = without_user()
  collector.policy.removable = ["code"]
  page = plain(each("gauge", "untyped"), "g", "a/200 5.0, b/500 NaN")
  expect first(edit collector, page) == `g{code='200'} 5; g{code='500'} NaN`
  expect collector.explained == "g (2 series, allowance 10): reduced to 2 by removing user"

  // It goes on from its history, whoever has its lines now.
  expect collector.scrape(page.replace(`"a"`, `"d"`)) == `g{code='200'} 5; g{code='500'} NaN`
  expect collector.explained == "g (2 series, allowance 10): reduced to 2 by removing user"

  collector.policy.allowance = 1
  expect first(edit collector, page) == ""
  expect collector.reports[0].outcome == :withheld(:no_rule)
}

test "with no rule, a lost label that's only removable comes back" {
  var collector = without_user()
  _ = collector.scrape(plain("gauge", "g", "a 5"))
  collector.policy = Policy { allowance: 10, removable: ["user"] }
  _ = collector.scrape(plain("gauge", "g", "a 5"))
  expect collector.explained == "g (1 series, allowance 10): unchanged; started afresh"
}

test "quantiles can lose an unwanted label under sum, so long as none are added" {
  var collector = without_user()
  collector.set_rule("m", :sum)
  page = page_of(["# TYPE m {each("summary", "counter", "gauge")}", `m{user='a',quantile='0.5'} 3`])
  expect first(edit collector, page) == `m{quantile='0.5'} 3`
  expect collector.scrape(page.replace(`"a"`, `"b"`)) == `m{quantile='0.5'} 3`

  expect first(edit collector, page + page_of([`m{user='b',quantile='0.5'} 4`])) == ""
  expect collector.reports[0].outcome == :withheld(:summed_quantiles)
}
