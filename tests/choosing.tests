// Which labels are chosen, and what happens when the search for them runs out of steps.

import /reducer { Reduction, reduce }
import /src/policy { FamilyPolicy, Policy, Rule }
import ./pages { page_of }

test "le and quantile stay, in a family of any type" {
  label = each("le", "quantile")
  header = each("", "# TYPE m counter\n", "# TYPE m gauge\n")
  (first, second) = each(("1", "2"), ("low", "high"))
  page = header + page_of(["m\{{label}='{first}'} 2", "m\{{label}='{second}'} 5"])
  own = FamilyPolicy { removable: [copy label], rule: each(Rule.all) }
  families = Map.of_pairs<Text, FamilyPolicy>([("m", own)])
  adds_quantiles =
    label == "quantile" and first == "1" and (own.rule == :sum or header.contains("counter"))
  expect reduce(page, Policy { allowance: 1, removable: ["*"], families }).families[0].outcome
    == :withheld(if adds_quantiles { :summed_quantiles } else { :too_many_series(2) })
}

const users_and_codes: List<Str> = [
  `# TYPE c counter`,
  `c{user='a',code='200'} 1`,
  `c{user='a',code='500'} 2`,
  `c{user='b',code='200'} 4`,
  `c{user='b',code='500'} 8`,
]

// What's left of that counter when it has room for one label, under the policy's list and its own.
fn with_lists(removable: List<Text>, own: List<Text>) -> Text {
  families = Map.of_pairs<Text, FamilyPolicy>([("c", FamilyPolicy { removable: own })])
  reduce(page_of(users_and_codes), Policy { allowance: 2, removable, families }).page
}

test "a family's star doesn't save a label that the policy would remove first" {
  by_code = page_of([`# TYPE c counter`, `c{code='200'} 5`, `c{code='500'} 10`])
  expect with_lists(["user"], own: ["*"]) == by_code
  expect with_lists(["user", "*"], own: ["*"]) == by_code
  expect with_lists(["*", "code"], own: ["*"]) == by_code

  by_user = page_of([`# TYPE c counter`, `c{user='a'} 3`, `c{user='b'} 12`])
  expect with_lists(["*", "user"], own: ["*"]) == by_user
  expect with_lists(["user"], own: ["*", "user"]) == by_user
}

// A counter with a series for each mix of two users, two paths and two codes, and room for four.
fn reduce_cube(max_search_steps: u32) -> Reduction {
  var page = "# TYPE c counter\n"
  for n in 0..8 {
    page.add("c\{user=\"{n / 4}\",path=\"{n / 2 % 2}\",code=\"{n % 2}\"} 1\n")
  }

  reduce(page, Policy { allowance: 4, removable: ["user", "path", "code"], max_search_steps })
}

test "a family that loses a label for want of steps is marked" {
  expect reduce_cube(1).explanation.lines()[1]
    == "c (8 series, allowance 4): reduced to 2 by removing user, path; the search ran out of steps"
  expect reduce_cube(each(4, 256)).explanation.lines()[1]
    == "c (8 series, allowance 4): reduced to 4 by removing user"
  expect reduce_cube(1).families[0].ran_out_of_steps
  expect not reduce_cube(each(4, 256)).families[0].ran_out_of_steps
}

test "a histogram that fits isn't withheld for having many labels" {
  // The two handlers have different buckets, so handler has to stay, and then code has to go.
  constant_labels = "app='a',cluster='a',env='a',node='a',pod='a',region='a',team='a',version='a'"
  var page = "# TYPE m histogram\n"
  for (handler, bound) in [("login", "0.1"), ("export", "60")] {
    for code in [200, 500] {
      page.add(page_of([
        "m_bucket\{{constant_labels},handler='{handler}',code='{code}',le='{bound}'} 1",
      ]))
    }
  }

  report = reduce(page, Policy { allowance: 2, removable: ["*", "code"] }).families[0]
  expect report.outcome == :reduced(["code"])

  // The last of its three searches had steps to spare, but the first didn't.
  expect report.ran_out_of_steps
}

test "the label that's listed first goes first, in the second search too" {
  page = page_of([
    `# TYPE h histogram`,
    `h_bucket{a='1',b='1',c='x',d='x',le='1'} 1`,
    `h_bucket{a='1',b='2',c='x',d='x',le='1'} 2`,
    `h_bucket{a='2',b='1',c='x',d='x',le='1'} 4`,
    `h_bucket{a='3',b='3',c='x',d='x',le='2'} 8`,
  ])
  policy = Policy { allowance: 3, removable: ["a", "b", "c", "d"], max_search_steps: 2 }
  reduction = reduce(page, policy)
  expect reduction.families[0].outcome == :reduced(["a"])
  expect reduction.families[0].ran_out_of_steps
  expect reduction.page == page_of([
    `# TYPE h histogram`,
    `h_bucket{b='1',c='x',d='x',le='1'} 5`,
    `h_bucket{b='2',c='x',d='x',le='1'} 2`,
    `h_bucket{b='3',c='x',d='x',le='2'} 8`,
  ])
}

test "more steps first find a choice, and then show that it's the best" {
  page = page_of([
    `# TYPE h histogram`,
    `h_bucket{a='0',b='0',c='0',le='1'} 1`,
    `h_bucket{a='0',b='0',c='1',le='1'} 1`,
    `h_bucket{a='1',b='0',c='0',le='2'} 1`,
    `h_bucket{a='1',b='0',c='1',le='2'} 1`,
  ])
  steps = each(1..=6)
  policy = Policy { allowance: 2, removable: ["a", "b", "c"], max_search_steps: u32(steps) }
  report = reduce(page, policy).families[0]
  if steps == 1 {
    expect report.outcome == :withheld(:search_limit)
  } else {
    expect report.outcome == :reduced(["c"]) and report.series_after == 2
    expect report.ran_out_of_steps == (steps < 6)
  }
}
