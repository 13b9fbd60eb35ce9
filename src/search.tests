import random
import ./page

// Each row is a histogram with one bucket: a character for each of the labels a, b and c, and then
// its boundary. The candidates are a, b and c, in that order.
fn page_of(rows: Str) -> Text {
  var text = "# TYPE m histogram\n"
  for row in rows.words() {
    text.add("m_bucket\{a=\"{row[0]}\",b=\"{row[1]}\",c=\"{row[2]}\",le=\"{row[3]}\"} 1\n")
  }

  text
}

fn chosen(rows: Str, allowance: Int, max_steps: Int = 100) -> Text {
  text = page_of(rows)
  families = page.parse(text) catch _ { panic("the test's page can't be read") }
  choice = choose(families[0].metrics, ["a", "b", "c"], allowance, max_steps) catch obstacle {
    return match obstacle {
      :too_many_series(fewest) => "at least {fewest}"
      :bounds_differ => "bounds differ"
      :out_of_steps => "gave up"
    }
  }

  choice.removed.join(" ") + if choice.ran_out_of_steps { ", out of steps" } else { "" }
}

const cube = "0001 0011 0101 0111 1001 1011 1101 1111"

test "labels go in order until the family fits" {
  expect chosen(cube, 8) == ""
  expect chosen(cube, 7) == "a"
  expect chosen(cube, 4) == "a"
  expect chosen(cube, 3) == "a b"
  expect chosen(cube, 1) == "a b c"
  expect chosen(cube, 0) == "at least 1"
}

test "an earlier label stays if the family fits with it" {
  expect chosen("0001 0101 1201 1301", 2) == "b"
}

test "a label that keeps different histograms apart stays" {
  // Removing a does no harm by itself, but then b couldn't go.
  expect chosen("0001 0101 1202 1302", 2) == "b"

  // Keeping c would need a to go, so the search has to come back and remove c.
  expect chosen("0001 0011 1002 1012", 2) == "c"
  expect chosen("0001 0011 1002 1012", 1) == "at least 2"
  expect chosen("0001 0012 1002 1011", 3) == "bounds differ"
}

test "when the steps run out, the undecided labels go if they can" {
  expect chosen(cube, 4, max_steps: 0) == "a b c, out of steps"
  expect chosen(cube, 4, max_steps: 1) == "a b, out of steps"
  expect chosen(cube, 4, max_steps: 2) == "a, out of steps"
  expect chosen(cube, 4, max_steps: 3) == "a"
  expect chosen("0001 0011 1002 1012", 2, max_steps: 1) == "gave up"
}

test "keeping histograms apart finds a choice exactly when there is one" (seed: u64) {
  var rng = random.new(seed)
  rows = rng.sample(cube.words().list(), 1 + rng.below(8)).map(row => "{row[..3]}{rng.below(2)}")
  text = page_of(rows.join(" "))
  families = page.parse(text)
  allowance = 1 + rng.below(rows.size)

  separation = keep_apart(families[0].metrics, ["a", "b", "c"], allowance, 100)
  answer = chosen(rows.join(" "), allowance)
  if answer == "bounds differ" or answer.starts_with("at least") {
    expect separation is :impossible
  } else {
    expect separation is :safe_to_remove(labels)
      and merge.merge(families[0].metrics, Set.of(labels), :sum) is some(merged)
      and merged.size <= allowance
  }
}

test "of the labels that would each keep histograms apart, the last one stays" (seed: u64) {
  var rng = random.new(seed)
  rows = rng.sample(cube.words().list(), 2 + rng.below(3)).map(row => "{row[..3]}{rng.below(2)}")
  text = page_of(rows.join(" "))
  families = page.parse(text)
  metrics = families[0].metrics

  // These keep no label, and then each one by itself, starting with the last.
  choices: List<List<Str>> = [["a", "b", "c"], ["a", "b"], ["a", "c"], ["b", "c"]]
  best = choices.first_where(removed => merge.merge(metrics, Set.of(removed), :sum) is not none)
    else return
  expect keep_apart(metrics, ["a", "b", "c"], rows.size, 100) == :safe_to_remove(best)
}

test "a family is only hopeless if no choice works, and enough steps always find that out" (
  seed: u64,
) {
  var rng = random.new(seed), rows = Map<Text, Int>()
  names: List<Str> = ["a", "b", "c", "d", "e", "f"]
  for _ in 0..rng.between(2, 40) {
    // A 0 stands for no label.
    labels = names.map(name => "{name}=\"{rng.below(3)}\"").join(",").replace("0", "")
    rows[labels] = if rng.chance(0.1) { 2 } else { 1 }
  }

  text = "# TYPE m histogram\n"
    + rows.map((labels, bound) => "m_bucket\{{labels},le=\"{bound}\"} 1\n").join("")
  families = page.parse(text)
  metrics = families[0].metrics
  candidates = rng.sample(names, rng.between(4, 6))
  allowance = rng.below(rows.size + 1)

  var has_choice = false
  for choice in 0..1 << candidates.size {
    var removed = Set<Str>()
    for bit, name in candidates {
      if ((choice >> bit) & 1) == 1 { removed.add(name) }
    }

    if merge.merge(metrics, removed, :sum) is some(merged) and merged.size <= allowance {
      has_choice = true
    }
  }

  expect is_hopeless(metrics, candidates, allowance, 256) == not has_choice
  if has_choice {
    expect not is_hopeless(metrics, candidates, allowance, rng.below(8))
  }
}
