// How the explanation names the labels that were removed.

import /reducer { Reduction, reduce }
import /src/policy { Policy }
import ./pages { page_of }

test "the explanation names the removed labels in the order that they went" {
  page = page_of([`# TYPE m counter`, `m{a='1',b='1'} 1`, `m{a='2',b='2'} 1`])
  expect reduce(page, Policy { allowance: 1, removable: ["b", "a"] }).explanation.lines()[1]
    == "m (2 series, allowance 1): reduced to 1 by removing b, a"
}

// The labels k01, k02 and so on.
fn numbered(count: Int) -> List<Text> { List.filled_by(count, n => "k{(n + 1).zero_pad(2)}") }

// A counter that has a series for each of these labels, and room for one.
fn reduce_to_one(labels: [Text], max_search_steps: u32 = 256) -> Reduction {
  page = "# TYPE c counter\n" + labels.map(label => "c\{{label}=\"1\"} 1\n").join("")
  reduce(page, Policy { allowance: 1, removable: ["*"], max_search_steps })
}

test "the explanation names 20 removed labels, and the data has them all" {
  reduction = reduce_to_one(numbered(25))
  expect reduction.page == "# TYPE c counter\nc 25\n"
  expect reduction.families[0].outcome == :reduced(numbered(25))

  names = numbered(20).join(", ")
  expect reduction.explanation.lines()[1]
    == "c (25 series, allowance 1): reduced to 1 by removing {names} and 5 more"
  expect reduce_to_one(numbered(20)).explanation.lines()[1]
    == "c (20 series, allowance 1): reduced to 1 by removing {names}"
}

test "a line names 20 labels, counts the rest, and ends with any mark" (extra: u8, steps: u8) {
  count = 2 + Int(extra)
  reduction = reduce_to_one(numbered(count), steps)
  :reduced(removed) = reduction.families[0].outcome else panic("the family wasn't reduced")
  expect removed.size == count

  line = reduction.explanation.lines()[1]
  ending = line.cut_text(" by removing ").1 else panic("no labels are named")
  (listing, mark) = ending.cut_text("; ")
  (names, others) = listing.cut_text(" and ")
  expect names.split_text(", ").map(name => copy name) == removed.first_items(20)
  if count > 20 { expect others == "{count - 20} more" } else { expect others is none }
  if count > steps { expect mark == "the search ran out of steps" } else { expect mark is none }
}
