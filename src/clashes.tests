import random
import ./merge
import ./page
import ./search { buckets_page, chosen, cube }

test "keeping histograms apart finds a choice exactly when there is one" (seed: u64) {
  var rng = random.new(seed)
  rows = rng.sample(cube.words().list(), 1 + rng.below(8)).map(row => "{row[..3]}{rng.below(2)}")
  text = buckets_page(rows.join(" "))
  families = page.parse(text)
  allowance = 1 + rng.below(rows.size)

  separation = keep_apart(families[0].metrics, ["a", "b", "c"], allowance, 100)
  answer = chosen(rows.join(" "), allowance)
  if answer == "bounds differ" or answer.starts_with("at least") {
    expect separation is :impossible
  } else {
    expect separation is :safe_to_remove(labels)
      and merge.merge(families[0].metrics, Set.of(labels), :sum) is some(merged)
      and merged.size <= allowance
  }
}

test "of the labels that would each keep histograms apart, the last one stays" (seed: u64) {
  var rng = random.new(seed)
  rows = rng.sample(cube.words().list(), 2 + rng.below(3)).map(row => "{row[..3]}{rng.below(2)}")
  text = buckets_page(rows.join(" "))
  families = page.parse(text)
  metrics = families[0].metrics

  // These keep no label, and then each one by itself, starting with the last.
  choices: List<List<Str>> = [["a", "b", "c"], ["a", "b"], ["a", "c"], ["b", "c"]]
  best = choices.first_where(removed => merge.merge(metrics, Set.of(removed), :sum) is not none)
    else return
  expect keep_apart(metrics, ["a", "b", "c"], rows.size, 100) == :safe_to_remove(best)
}

test "a family is only hopeless if no choice works, and enough steps always find that out" (
  seed: u64,
) {
  var rng = random.new(seed), rows = Map<Text, Int>()
  names: List<Str> = ["a", "b", "c", "d", "e", "f"]
  for _ in 0..rng.between(2, 40) {
    // A 0 stands for no label.
    labels = names.map(name => "{name}=\"{rng.below(3)}\"").join(",").replace("0", "")
    rows[labels] = if rng.chance(0.1) { 2 } else { 1 }
  }

  text = "# TYPE m histogram\n"
    + rows.map((labels, bound) => "m_bucket\{{labels},le=\"{bound}\"} 1\n").join("")
  families = page.parse(text)
  metrics = families[0].metrics
  candidates = rng.sample(names, rng.between(4, 6))
  allowance = rng.below(rows.size + 1)

  var has_choice = false
  for choice in 0..1 << candidates.size {
    var removed = Set<Str>()
    for bit, name in candidates {
      if ((choice >> bit) & 1) == 1 { removed.add(name) }
    }

    if merge.merge(metrics, removed, :sum) is some(merged) and merged.size <= allowance {
      has_choice = true
    }
  }

  expect is_hopeless(metrics, candidates, allowance, 256) == not has_choice
  if has_choice {
    expect not is_hopeless(metrics, candidates, allowance, rng.below(8))
  }
}
