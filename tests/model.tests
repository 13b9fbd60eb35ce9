// Compares the library, from text to text, with a plain model that tries every choice of labels.

import random
import /reducer { reduce }
import /src/policy { FamilyPolicy, Policy, Rule }

const label_names: List<Text> = ["a", "b", "c", "d"]

// A row is a counter, a gauge or a histogram. A label's value is 0 if the row doesn't have it.
data Row { labels: List<Int>, bounds: List<Int>, values: List<Int> }

data Case {
  kind: Text,
  rows: List<Row>,
  allowance: Int,
  removable: List<Int>,
  protected: List<Int>,
  rule: Rule?,
}

fn draw_case(edit rng: random.Rng) -> Case {
  kind = ["counter", "gauge", "histogram", "histogram"][rng.below(4)]
  layouts: List<List<Int>> = [[1, 5], [1, 6], [1]]
  layout_label = rng.below(4)

  var rows = List<Row>()
  for _ in 0..=rng.below(12) {
    labels = List.filled_by(4, _ => rng.below(3))

    // Buckets usually follow one label, as they do on real pages.
    layout = if rng.below(8) == 0 { rng.below(3) } else { labels[layout_label] }
    bounds: List<Int> = if kind == "histogram" { layouts[layout] } else { [0] }
    values = List.filled_by(bounds.size, _ => (1 << 53) + rng.below(100))
    if rows.all(row => row.labels != labels) { rows.push(Row { labels, bounds, values }) }
  }

  var removable: List<Int> = [0, 1, 2, 3]
  rng.shuffle(edit removable)
  removable.truncate(2 + rng.below(3))
  protected = [0, 1, 2, 3].filter(_ => rng.below(8) == 0)
  rule = Rule.all.get(rng.below(4))
  Case { kind, rows, allowance: rng.below(line_count(rows) + 2), removable, protected, rule }
}

fn line_count(rows: [Row]) -> Int { rows.sum(row => row.values.size) }

fn page_text(kind: Str, rows: [Row]) -> Text {
  var text = "# TYPE m {kind}\n"
  for row in rows {
    for i, value in row.values {
      var pairs = List<Text>()
      for label, label_value in row.labels {
        if label_value != 0 { pairs.push("{label_names[label]}=\"{label_value}\"") }
      }

      if kind == "histogram" { pairs.push("le=\"{row.bounds[i]}\"") }
      name = if kind == "histogram" { "m_bucket" } else { "m" }
      text.add(
        if pairs.is_empty() { "{name} {value}\n" } else { "{name}\{{pairs.join(",")}} {value}\n" }
      )
    }
  }

  text
}

// The rows without these labels, or none if that would combine rows that mustn't be.
fn rows_without(case: Case, removed: [Int]) -> List<Row>? {
  var rows = List<Row>()
  for row in case.rows {
    labels = List.filled_by(4, label => if removed.has(label) { 0 } else { row.labels[label] })
    at = rows.find_where(earlier => earlier.labels == labels) else {
      rows.push(Row { ..row, labels })
      continue
    }

    if rows[at].bounds != row.bounds { return none }
    rule = if case.kind == "gauge" { try case.rule } else { Rule.sum }
    for i, value in row.values {
      rows[at].values[i] = match rule {
        :sum => rows[at].values[i] + value
        :min => min(rows[at].values[i], value)
        :max => max(rows[at].values[i], value)
      }
    }
  }

  rows
}

// Counting in binary, with the first label as the lowest bit, tries the choices in order of
// preference.
fn best_choice(case: Case) -> (List<Int>, List<Row>)? {
  permitted = case.removable.filter(label => not case.protected.has(label))
  for choice in 0..1 << permitted.size {
    var removed = List<Int>()
    for bit, label in permitted {
      if ((choice >> bit) & 1) == 1 { removed.push(label) }
    }

    if rows_without(case, removed) is some(rows) and line_count(rows) <= case.allowance {
      return (removed, rows)
    }
  }

  none
}

fn names(labels: [Int]) -> List<Text> { labels.map(label => copy label_names[label]) }

test "the library agrees with the model" (seed: u64) {
  var rng = random.new(seed)
  for _ in 0..20 {
    case = draw_case(edit rng)
    policy = Policy {
      allowance: case.allowance,
      removable: names(case.removable),
      protected: names(case.protected),
      families: Map.of_pairs<Text, FamilyPolicy>([("m", FamilyPolicy { rule: case.rule })]),
    }

    reduction = reduce(page_text(case.kind, case.rows), policy)
    report = reduction.families[0]
    expect report.series_before == line_count(case.rows)

    if best_choice(case) is some((removed, rows)) {
      expect reduction.page == page_text(case.kind, rows)
      expect report.series_after == line_count(rows)
      expect report.outcome
        == if removed.is_empty() { :unchanged } else { :reduced(names(removed)) }
    } else {
      expect reduction.page == "" and report.series_after == 0 and report.outcome is :withheld(_)
    }

    expect reduce(reduction.page, policy).page == reduction.page
  }
}
