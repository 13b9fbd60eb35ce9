// Draws histograms with too many labels for the model to try every choice. Each is built from a
// known answer: it fits if just the one or two labels that its buckets follow are kept, or else
// nothing can make it fit.

import random { Rng }
import /reducer { reduce }
import /src/policy { Policy }

// A row has a value for each label.
type Row = List<Int>

// As on real pages, most of the other labels have only one or two values.
fn draw_rows(edit rng: Rng, labels: [Int], deciding: [Int]) -> List<Row> {
  value_counts = labels.map(label => {
    if deciding.has(label) { rng.between(2, 5) } else { [1, 1, 1, 2, 2, 30][rng.below(6)] }
  })

  Set.of(List.filled_by(40, _ => value_counts.map(count => rng.below(count)))).keys()
}

// The rows as they look with only these labels.
fn distinct(rows: [Row], kept: [Int]) -> Int {
  Set.of(rows.map(row => kept.map(label => row[label]))).size
}

test "a histogram is kept if one or two of 15 labels keep its buckets apart" (seed: u64) {
  var rng = random.new(seed)
  labels = List.filled_by(rng.between(10, 15), label => label)
  deciding = rng.sample(labels, 1 + rng.below(2))
  rows = draw_rows(edit rng, labels, deciding)

  var page = "# TYPE m histogram\n"
  for row in rows {
    pairs = labels.map(label => "l{label}=\"{row[label]}\"").join(",")
    page.add("m_bucket\{{pairs},le=\"{deciding.sum(label => row[label]) % 3}\"} 1\n")
  }

  var removable = labels.map(label => "l{label}")
  rng.shuffle(edit removable)
  removable.insert(rng.below(labels.size), "*")
  removable.retain(name => name == "*" or rng.chance(0.3))
  allowance = distinct(rows, deciding) + rng.below(3)
  reduction = reduce(page, Policy { allowance, removable })

  removed = match reduction.families[0].outcome {
    :unchanged => List<Text>()
    :reduced(names) => names
    :withheld(reason) => panic("a family that could fit was withheld: {reason}")
  }

  kept = labels.filter(label => not removed.has("l{label}"))
  expect reduction.families[0].series_after == distinct(rows, kept) <= allowance
}

const user_bits = 7

// Returns a value for each user: the same one, or their own, or one of a few. Users who are within
// a bit of `odd` are only told from it by a value of their own.
fn draw_column(edit rng: Rng, odd: Int) -> List<Int> {
  if rng.chance(0.1) { return List.filled_by(1 << user_bits, user => user) }

  value_count = [1, 1, 2, 5][rng.below(4)]
  List.filled_by(1 << user_bits, user => {
    if u64(user ^ odd).count_ones() <= 1 { 0 } else { rng.below(value_count) }
  })
}

// Each step reads the whole family, and matching boundaries take one for each label. It mustn't
// need more than that, or go on for long if it may.
test "a histogram that can't keep an odd series apart is withheld in a few steps" (seed: u64) {
  var rng = random.new(seed), columns = List<List<Int>>()
  users = List.filled_by(1 << user_bits, user => user)
  odd = rng.below(users.size)

  // The odd user is only apart from all the others if every user is.
  for bit in 0..user_bits { columns.push(users.map(user => (user >> bit) & 1)) }
  for _ in 0..rng.between(10, 25) { columns.push(draw_column(edit rng, odd)) }
  rng.shuffle(edit columns)

  var lines = users.map(user => {
    pairs = List.filled_by(columns.size, label => "l{label}=\"{columns[label][user]}\"")
    "m_bucket\{{pairs.join(",")},le=\"{if user == odd { 2 } else { 1 }}\"} 1\n"
  })

  rng.shuffle(edit lines)
  page = "# TYPE m histogram\n" + lines.join("")
  policy = Policy { allowance: rng.between(2, users.size - 1), removable: ["*"] }
  for max_search_steps in [u32(columns.size), u32.max_value()] {
    expect reduce(page, Policy { ..policy, max_search_steps }).families[0].outcome
      == :withheld(:bounds_differ(:to_fit))
  }
}
