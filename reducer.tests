// What a call makes of a whole page and policy. tests/ has a file for each narrower subject.

import ./src/policy { FamilyPolicy }
import ./tests/pages as samples { page_of }

test "a family that fits keeps its lines exactly as they were" {
  page = page_of([
    `# HELP hits Requests\nserved.`,
    `# TYPE hits counter`,
    `hits{path='/', code=''} 1.5e+06 1700000000000`,
    `hits{path='/about'} 0.10`,
    `# TYPE idle gauge`,
    `up NaN`,
  ])
  reduction = reduce(page, Policy { allowance: 2 })
  expect reduction.page == page
  expect reduction.explanation
    == "3 series in, 3 out. Families: 3 unchanged, 0 reduced, 0 withheld.\n"
}

test "scattered lines are brought together, and comments are dropped" {
  page = "a\{n=\"1\"} 1\n# a comment\n\nb 2\r\n# HELP a First\n# HELP a Second\na 3"
  expect reduce(page, Policy { allowance: 2 }).page
    == page_of([`# HELP a First`, `a{n='1'} 1`, `a 3`, `b 2`])
}

test "a family that can't fit is withheld and reported, and the rest are kept" {
  page = page_of([
    `# TYPE hits counter`,
    `hits{user='a'} 1`,
    `hits{user='b'} 2`,
    `up 1`,
    `twice 1`,
    `twice 2`,
  ])
  reduction = reduce(page, Policy { allowance: 1 })
  expect reduction.page == "up 1\n"
  expect reduction.families[0] == FamilyReport {
    name: "hits",
    kind: :counter,
    allowance: 1,
    series_before: 2,
    series_after: 0,
    outcome: :withheld(:too_many_series(2)),
  }

  expect reduction.explanation.lines() == [
    "5 series in, 1 out. Families: 1 unchanged, 0 reduced, 2 withheld.",
    "hits (2 series, allowance 1): withheld, because the labels that may not be removed still make 2 series",
    "twice (2 series, allowance 1): withheld, because line 6 repeats an earlier series",
  ]
}

test "a bad page or policy is refused" {
  expect reduce("", Policy {
    allowance: 1,
    families: Map.of_pairs([("a-b", FamilyPolicy {})]),
  }) fails :bad_policy(`"a-b" isn't a metric name`)

  expect reduce("up 1\n<html>\n", Policy { allowance: 1 }) fails :bad_page(PageProblem {
    line_number: 2,
    message: "expected a metric name",
  })

  expect reduce("up 1\n", Policy { allowance: -1 }) fails :bad_policy(
    "the allowance -1 is negative"
  )
}

test "a policy's entry only reaches the family that has its name" {
  buckets = page_of([`h_bucket{user='a',le='+Inf'} 1`, `h_bucket{user='b',le='+Inf'} 2`])
  header = "# TYPE h histogram\n"

  var by_series = Policy { allowance: 1, removable: ["user"] }
  by_series.families["h_bucket"] = FamilyPolicy { protected: ["user"] }
  expect reduce(header + buckets, by_series).page == header + page_of([`h_bucket{le='+Inf'} 3`])

  // With no TYPE line, the family is h_bucket.
  var by_histogram = Policy { allowance: 2 }
  by_histogram.families["h"] = FamilyPolicy { unwanted: ["user"] }
  expect reduce(buckets, by_histogram).page == buckets
}
