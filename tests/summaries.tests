// How a summary's sum and count go on from one page to the next, with a rule and without one.

import random
import /src/policy { Policy, Rule }
import ./collector { Collector, without_user }
import ./pages { page_of, summary }

test "a summary's sum and count are carried, and its quantiles aren't" {
  var collector = Collector { policy: Policy { allowance: 3, removable: ["user"] } }
  collector.set_rule("s", :max)
  page = summary("a", 4, sum: 20, quantile: 8) + summary("b", 5, sum: 30, quantile: 9)
  expect collector.values(page) == "9 50 9"
  expect collector.values(summary("a", 5, sum: 22, quantile: 2)) == "2 52 10"
    and collector.carried() == "5"
}

test "a summary with no rule is carried over a restart, but not from one series into another" {
  var collector = without_user()
  expect collector.scrape(summary("a", 5)) == "s_count 5"
  expect collector.scrape(summary("a", 2)) == "s_count 7"
  expect collector.scrape(summary("b", 1)) == "s_count 1"
  expect not collector.reports[0].started_afresh

  collector.set_rule("s", :max)
  expect collector.scrape(summary("d", 2)) == "s_count 3"
}

test "a summary's other lines go on when a pod is replaced" {
  var collector = Collector { policy: Policy { allowance: 10, unwanted: ["pod"] } }
  rule: Rule? = each(none, :max)
  collector.set_rule("s", rule)

  // Each has job x's count, and job y's pod and count. Then come the values that are written for
  // them and what's carried, with no rule and under max.
  for (x, pod, y, with_no_rule, under_max) in [
    (100, "b", 7, (100, 7, 0), (100, 7, 0)),
    (50, "b", 7, (150, 7, 100), (150, 7, 100)),
    (5000, "b", 7, (5100, 7, 100), (5100, 7, 100)),
    (5001, "d", 1, (5101, 1, 100), (5101, 8, 107)),
    (5002, "d", 3, (5102, 3, 100), (5102, 10, 107)),
  ] {
    (x_total, y_total, carried) = if rule is none { with_no_rule } else { under_max }
    page = page_of([
      "# TYPE s summary",
      "s_count\{job='x',pod='a'} {x}",
      "s_count\{job='y',pod='{pod}'} {y}",
    ])
    expect collector.scrape(page) == "s_count\{job='x'} {x_total}; s_count\{job='y'} {y_total}"
    expect collector.reports[0].carried == "{carried}" and not collector.reports[0].started_afresh
  }
}

test "with no rule, a summary's earlier line is left out if any of its series has left" {
  var collector = Collector { policy: Policy { allowance: 10 } }
  page = summary("a", 5) + summary("b", 7)
  if each(true, false) {
    expect collector.scrape(page) == `s_count{user='a'} 5; s_count{user='b'} 7`
  } else {
    collector = without_user()
    collector.set_rule("s", :max)
    expect collector.scrape(page) == "s_count 12"
  }

  collector.policy = without_user().policy
  expect collector.scrape(summary("a", 6)) == "s_count 6"
  expect collector.explained == "s (1 series, allowance 10): reduced to 1 by removing user"
}

test "what a summary's line already carries goes on when its rule is dropped" {
  var collector = Collector { policy: Policy { allowance: 10, unwanted: ["pod"] } }
  steps: List<(Rule?, List<Str>, Int, Int)> = [
    (:max, [`s_count{pod='a'} 5`, `s_count{pod='b'} 7`], 12, 0),
    (:max, [`s_count{pod='a'} 6`], 13, 7),
    (none, [`s_count{pod='a'} 8`], 15, 7),
    (none, [`s_count{pod='d'} 1`], 1, 0),
  ]
  for (rule, lines, total, carried) in steps {
    collector.set_rule("s", rule)
    expect collector.scrape("# TYPE s summary\n" + page_of(lines)) == "s_count {total}"
    expect collector.reports[0].carried == "{carried}" and not collector.reports[0].started_afresh
  }
}

// `count` is what a pod publishes, and `observed` is all that it has seen, over any restarts.
data Pod { name: Int, count: Int = 0, observed: Int = 0 }

test "with no rule, a summary counts what each job's pod has seen, whatever the others do" (
  seed: u64,
) {
  var rng = random.new(seed), pods = List.filled(3, Pod { name: 0 })
  var collector = Collector { policy: Policy { allowance: 10, unwanted: ["pod"] } }
  for scrape in 1..20 {
    var page = "# TYPE s summary\n", lines = List<Text>()
    for job, edit pod in pods {
      if rng.chance(0.2) { pod = Pod { name: scrape } }

      has_restarted = pod.count > 0 and rng.chance(0.2)
      added = rng.below(if has_restarted { pod.count } else { 100 })
      pod.count = if has_restarted { added } else { pod.count + added }
      pod.observed += added

      page.add("s_count\{job=\"{job}\",pod=\"{pod.name}\"} {pod.count}\n")
      lines.push("s_count\{job='{job}'} {pod.observed}")
    }

    expect collector.scrape(page) == lines.join("; ")
    expect not collector.reports[0].started_afresh
  }
}
