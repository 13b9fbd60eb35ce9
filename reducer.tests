import ./src/policy { FamilyPolicy, Rule }
import ./tests/pages as samples { page_of }

test "a family that fits keeps its lines exactly as they were" {
  page = page_of([
    `# HELP hits Requests\nserved.`,
    `# TYPE hits counter`,
    `hits{path='/', code=''} 1.5e+06 1700000000000`,
    `hits{path='/about'} 0.10`,
    `# TYPE idle gauge`,
    `up NaN`,
  ])
  reduction = reduce(page, Policy { allowance: 2 })
  expect reduction.page == page
  expect reduction.explanation
    == "3 series in, 3 out. Families: 3 unchanged, 0 reduced, 0 withheld.\n"
}

test "scattered lines are brought together, and comments are dropped" {
  page = "a\{n=\"1\"} 1\n# a comment\n\nb 2\r\n# HELP a First\n# HELP a Second\na 3"
  expect reduce(page, Policy { allowance: 2 }).page
    == page_of([`# HELP a First`, `a{n='1'} 1`, `a 3`, `b 2`])
}

test "a family that can't fit is withheld and reported, and the rest are kept" {
  page = page_of([
    `# TYPE hits counter`,
    `hits{user='a'} 1`,
    `hits{user='b'} 2`,
    `up 1`,
    `twice 1`,
    `twice 2`,
  ])
  reduction = reduce(page, Policy { allowance: 1 })
  expect reduction.page == "up 1\n"
  expect reduction.families[0] == FamilyReport {
    name: "hits",
    kind: :counter,
    allowance: 1,
    series_before: 2,
    series_after: 0,
    outcome: :withheld(:too_many_series(2)),
  }

  expect reduction.explanation.lines() == [
    "5 series in, 1 out. Families: 1 unchanged, 0 reduced, 2 withheld.",
    "hits (2 series, allowance 1): withheld, because the labels that may not be removed still make 2 series",
    "twice (2 series, allowance 1): withheld, because line 6 repeats an earlier series",
  ]
}

test "a bad page or policy is refused" {
  expect reduce("", Policy {
    allowance: 1,
    families: Map.of_pairs([("a-b", FamilyPolicy {})]),
  }) fails :bad_policy(`"a-b" isn't a metric name`)

  expect reduce("up 1\n<html>\n", Policy { allowance: 1 }) fails :bad_page(PageProblem {
    line_number: 2,
    message: "expected a metric name",
  })

  expect reduce("up 1\n", Policy { allowance: -1 }) fails :bad_policy(
    "the allowance -1 is negative"
  )
}

test "the explanation names the removed labels in the order that they went" {
  page = page_of([`# TYPE m counter`, `m{a='1',b='1'} 1`, `m{a='2',b='2'} 1`])
  expect reduce(page, Policy { allowance: 1, removable: ["b", "a"] }).explanation.lines()[1]
    == "m (2 series, allowance 1): reduced to 1 by removing b, a"
}

test "le and quantile stay, in a family of any type" {
  label = each("le", "quantile")
  header = each("", "# TYPE m counter\n", "# TYPE m gauge\n")
  (first, second) = each(("1", "2"), ("low", "high"))
  page = header + page_of(["m\{{label}='{first}'} 2", "m\{{label}='{second}'} 5"])
  own = FamilyPolicy { removable: [copy label], rule: each(Rule.all) }
  families = Map.of_pairs<Text, FamilyPolicy>([("m", own)])
  adds_quantiles =
    label == "quantile" and first == "1" and (own.rule == :sum or header.contains("counter"))
  expect reduce(page, Policy { allowance: 1, removable: ["*"], families }).families[0].outcome
    == :withheld(if adds_quantiles { :summed_quantiles } else { :too_many_series(2) })
}

test "a histogram that fits isn't withheld for having many labels" {
  // The two handlers have different buckets, so handler has to stay, and then code has to go.
  constant_labels = "app='a',cluster='a',env='a',node='a',pod='a',region='a',team='a',version='a'"
  var page = "# TYPE m histogram\n"
  for (handler, bound) in [("login", "0.1"), ("export", "60")] {
    for code in [200, 500] {
      page.add(page_of([
        "m_bucket\{{constant_labels},handler='{handler}',code='{code}',le='{bound}'} 1",
      ]))
    }
  }

  report = reduce(page, Policy { allowance: 2, removable: ["*", "code"] }).families[0]
  expect report.outcome == :reduced(["code"])

  // The last of its three searches had steps to spare, but the first didn't.
  expect report.ran_out_of_steps
}

const users_and_codes: List<Str> = [
  `# TYPE c counter`,
  `c{user='a',code='200'} 1`,
  `c{user='a',code='500'} 2`,
  `c{user='b',code='200'} 4`,
  `c{user='b',code='500'} 8`,
]

// What's left of that counter when it has room for one label, under the policy's list and its own.
fn with_lists(removable: List<Text>, own: List<Text>) -> Text {
  families = Map.of_pairs<Text, FamilyPolicy>([("c", FamilyPolicy { removable: own })])
  reduce(page_of(users_and_codes), Policy { allowance: 2, removable, families }).page
}

test "a family's star doesn't save a label that the policy would remove first" {
  by_code = page_of([`# TYPE c counter`, `c{code='200'} 5`, `c{code='500'} 10`])
  expect with_lists(["user"], own: ["*"]) == by_code
  expect with_lists(["user", "*"], own: ["*"]) == by_code
  expect with_lists(["*", "code"], own: ["*"]) == by_code

  by_user = page_of([`# TYPE c counter`, `c{user='a'} 3`, `c{user='b'} 12`])
  expect with_lists(["*", "user"], own: ["*"]) == by_user
  expect with_lists(["user"], own: ["*", "user"]) == by_user
}

// A counter with a series for each mix of two users, two paths and two codes, and room for four.
fn reduce_cube(max_search_steps: u32) -> Reduction {
  var page = "# TYPE c counter\n"
  for n in 0..8 {
    page.add("c\{user=\"{n / 4}\",path=\"{n / 2 % 2}\",code=\"{n % 2}\"} 1\n")
  }

  reduce(page, Policy { allowance: 4, removable: ["user", "path", "code"], max_search_steps })
}

test "a family that loses a label for want of steps is marked" {
  expect reduce_cube(1).explanation.lines()[1]
    == "c (8 series, allowance 4): reduced to 2 by removing user, path; the search ran out of steps"
  expect reduce_cube(each(4, 256)).explanation.lines()[1]
    == "c (8 series, allowance 4): reduced to 4 by removing user"
  expect reduce_cube(1).families[0].ran_out_of_steps
  expect not reduce_cube(each(4, 256)).families[0].ran_out_of_steps
}

// The labels k01, k02 and so on.
fn numbered(count: Int) -> List<Text> { List.filled_by(count, n => "k{(n + 1).zero_pad(2)}") }

// A counter that has a series for each of these labels, and room for one.
fn reduce_to_one(labels: [Text], max_search_steps: u32 = 256) -> Reduction {
  page = "# TYPE c counter\n" + labels.map(label => "c\{{label}=\"1\"} 1\n").join("")
  reduce(page, Policy { allowance: 1, removable: ["*"], max_search_steps })
}

test "the explanation names 20 removed labels, and the data has them all" {
  reduction = reduce_to_one(numbered(25))
  expect reduction.page == "# TYPE c counter\nc 25\n"
  expect reduction.families[0].outcome == :reduced(numbered(25))

  names = numbered(20).join(", ")
  expect reduction.explanation.lines()[1]
    == "c (25 series, allowance 1): reduced to 1 by removing {names} and 5 more"
  expect reduce_to_one(numbered(20)).explanation.lines()[1]
    == "c (20 series, allowance 1): reduced to 1 by removing {names}"
}

test "a line names 20 labels, counts the rest, and ends with any mark" (extra: u8, steps: u8) {
  count = 2 + Int(extra)
  reduction = reduce_to_one(numbered(count), steps)
  :reduced(removed) = reduction.families[0].outcome else panic("the family wasn't reduced")
  expect removed.size == count

  line = reduction.explanation.lines()[1]
  ending = line.cut_text(" by removing ").1 else panic("no labels are named")
  (listing, mark) = ending.cut_text("; ")
  (names, others) = listing.cut_text(" and ")
  expect names.split_text(", ").map(name => copy name) == removed.first_items(20)
  if count > 20 { expect others == "{count - 20} more" } else { expect others is none }
  if count > steps { expect mark == "the search ran out of steps" } else { expect mark is none }
}

test "the label that's listed first goes first, in the second search too" {
  page = page_of([
    `# TYPE h histogram`,
    `h_bucket{a='1',b='1',c='x',d='x',le='1'} 1`,
    `h_bucket{a='1',b='2',c='x',d='x',le='1'} 2`,
    `h_bucket{a='2',b='1',c='x',d='x',le='1'} 4`,
    `h_bucket{a='3',b='3',c='x',d='x',le='2'} 8`,
  ])
  policy = Policy { allowance: 3, removable: ["a", "b", "c", "d"], max_search_steps: 2 }
  reduction = reduce(page, policy)
  expect reduction.families[0].outcome == :reduced(["a"])
  expect reduction.families[0].ran_out_of_steps
  expect reduction.page == page_of([
    `# TYPE h histogram`,
    `h_bucket{b='1',c='x',d='x',le='1'} 5`,
    `h_bucket{b='2',c='x',d='x',le='1'} 2`,
    `h_bucket{b='3',c='x',d='x',le='2'} 8`,
  ])
}

test "more steps first find a choice, and then show that it's the best" {
  page = page_of([
    `# TYPE h histogram`,
    `h_bucket{a='0',b='0',c='0',le='1'} 1`,
    `h_bucket{a='0',b='0',c='1',le='1'} 1`,
    `h_bucket{a='1',b='0',c='0',le='2'} 1`,
    `h_bucket{a='1',b='0',c='1',le='2'} 1`,
  ])
  steps = each(1..=6)
  policy = Policy { allowance: 2, removable: ["a", "b", "c"], max_search_steps: u32(steps) }
  report = reduce(page, policy).families[0]
  if steps == 1 {
    expect report.outcome == :withheld(:search_limit)
  } else {
    expect report.outcome == :reduced(["c"]) and report.series_after == 2
    expect report.ran_out_of_steps == (steps < 6)
  }
}

test "a policy's entry only reaches the family that has its name" {
  buckets = page_of([`h_bucket{user='a',le='+Inf'} 1`, `h_bucket{user='b',le='+Inf'} 2`])
  header = "# TYPE h histogram\n"

  var by_series = Policy { allowance: 1, removable: ["user"] }
  by_series.families["h_bucket"] = FamilyPolicy { protected: ["user"] }
  expect reduce(header + buckets, by_series).page == header + page_of([`h_bucket{le='+Inf'} 3`])

  // With no TYPE line, the family is h_bucket.
  var by_histogram = Policy { allowance: 2 }
  by_histogram.families["h"] = FamilyPolicy { unwanted: ["user"] }
  expect reduce(buckets, by_histogram).page == buckets
}
