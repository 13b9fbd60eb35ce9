// Compares the library, from text to text, with a plain model that tries every choice of labels.

import random
import /reducer { reduce }
import /src/policy { FamilyPolicy, Policy, Rule }
import /src/report { FamilyReport, Outcome }
import ./cases { Family, Label, Part, Series, Value, draw_case }

pub fn own_policy(family: Family, policy: Policy) -> FamilyPolicy {
  policy.families.get(family.name) else FamilyPolicy {}
}

pub fn allowance_of(family: Family, policy: Policy) -> Int {
  own_policy(family, policy).allowance else policy.allowance
}

pub fn rule_of(family: Family, policy: Policy) -> Rule? {
  if family.kind is :counter | :histogram { :sum } else { own_policy(family, policy).rule }
}

// Just before a family's `*` go the labels that the policy names ahead of its own, unless the
// family names them.
fn with_policy_labels(entry: Text, own: FamilyPolicy, policy: Policy) -> List<Text> {
  if entry != "*" { return [entry] }

  var ahead = List<Text>()
  for label in policy.removable {
    if label == "*" { break }
    if not own.removable.has(label) { ahead.push(label) }
  }

  ahead + [entry]
}

pub fn listed_unwanted(family: Family, policy: Policy) -> List<Text> {
  own_policy(family, policy).unwanted + policy.unwanted
}

pub fn listed_protected(family: Family, policy: Policy) -> List<Text> {
  own_policy(family, policy).protected + policy.protected + ["le", "quantile"]
}

// The unwanted labels that some line has a value for, sorted by name.
fn unwanted_labels(family: Family, policy: Policy) -> List<Text> {
  pairs = family.series.flat_map(series => cases.label_pairs(series))
  Set.of(listed_unwanted(family, policy))
    .keys()
    .filter(name => pairs.any(pair => pair.starts_with("{name}=")))
    .sorted()
}

// The family's labels that may be chosen, with the first to go first.
pub fn permitted_labels(family: Family, policy: Policy) -> List<Text> {
  own = own_policy(family, policy)
  listed =
    own.removable.flat_map(entry => with_policy_labels(entry, own, policy)) + policy.removable
  excluded = listed_protected(family, policy) + listed_unwanted(family, policy)

  labels = Set.of(family.series.flat_map(series => series.labels)).keys()
  names = Set.of(labels.map(label => label.name)).keys()
  others = names
    .filter(name => not listed.has(name))
    .sorted()
    .sorted_by(name => -labels.count(label => label.name == name))

  var order = List<Text>()
  for entry in listed {
    meant: List<Text> = if entry == "*" { others } else { [entry] }
    for name in meant {
      if names.has(name) and not excluded.has(name) { _ = order.push_unique(name) }
    }
  }

  order
}

pub fn combine(rule: Rule, a: Value, b: Value) -> Value {
  if rule == :sum {
    if a is :hundredths(x) and b is :hundredths(y) { return :hundredths(x + y) }
    if a is :hundredths(_) or a == b { return b }
    return if b is :hundredths(_) { a } else { :nan }
  }

  rising = [a, b].filter(value => value != :nan).sorted_by(value => match value {
    :hundredths(n) => (0, n)
    else => (if value == :infinity { 1 } else { -1 }, i128(0))
  })

  (if rule == :min { rising.first() } else { rising.last() }) else :nan
}

pub fn position(part: Part) -> Int {
  match part {
    :plain => -1
    :bucket(at) => at
    :quantile(at) => 50 + at
    :sum => 100
    :count => 101
  }
}

// The series without these labels, or none if that would combine metrics with different parts.
pub fn series_without(family: Family, rule: Rule, removed: [Text]) -> List<Series>? {
  var merged = Map<List<Label>, List<Series>>()
  for labels, unsorted in family.series.group_by(series => series.labels) {
    kept = labels.filter(label => not removed.has(label.name))
    metric = unsorted.sorted_by(series => position(series.part))
    edit totals = merged.get(kept) else {
      merged[kept] = metric.map(series => Series { ..series, labels: kept })
      continue
    }

    if totals.map(total => total.part) != metric.map(series => series.part) { return none }
    for i, series in metric {
      edit total = totals[i]
      is_added = series.part is :sum | :count
      total.value = combine(if is_added { :sum } else { rule }, total.value, series.value)
      total.timestamp = if total.timestamp is some(a) and series.timestamp is some(b) {
        max(a, b)
      } else {
        none
      }
    }
  }

  merged.values().flat_map(metric => metric)
}

fn reduced_line(family: Family, series: Series) -> Text {
  pairs = cases.label_pairs(series)
  var line = cases.series_name(family.name, family.kind, series.part)
  if not pairs.is_empty() { line.add("\{{pairs.join(",")}}") }
  line.add(" {cases.plain_digits(series.value)}")
  if series.timestamp is some(ms) { line.add(" {ms}") }
  line
}

// What should become of a family, or a few words on why it should be withheld.
pub type Fate = unchanged | reduced(List<Text>, List<Series>) | withheld(Text)

// `lost` has the labels that went on earlier pages.
pub fn best_fate(family: Family, policy: Policy, lost: [Text] = []) -> Fate {
  distinct = Set.of(family.series.map(series => (series.labels, series.part)))
  if distinct.size < family.series.size { return :withheld("malformed") }

  unwanted = unwanted_labels(family, policy)
  if unwanted.any(label => listed_protected(family, policy).has(label)) {
    return :withheld("protected")
  }

  gone = lost + unwanted.filter(label => not lost.has(label))
  allowance = allowance_of(family, policy)
  if gone.is_empty() and family.series.size <= allowance { return :unchanged }

  // With as many series as before, nothing was combined.
  if gone.all(label => listed_unwanted(family, policy).has(label))
      and series_without(family, :min, gone) is some(series)
      and series.size == family.series.size
      and series.size <= allowance {
    return :reduced(gone, series)
  }

  rule = rule_of(family, policy) else return :withheld("no rule")
  has_quantiles = family.series.any(series => series.part is :quantile(_))
  if has_quantiles and rule == :sum { return :withheld("summed quantiles") }

  if series_without(family, rule, gone) is none { return :withheld("unwanted bounds") }

  // Counting in binary, with the first label as the lowest bit, tries the choices in order of
  // preference.
  permitted = permitted_labels(family, policy).filter(label => not lost.has(label))
  for choice in 0..1 << permitted.size {
    var removed = copy gone
    for bit, label in permitted {
      if ((choice >> bit) & 1) == 1 { removed.push(label) }
    }

    if series_without(family, rule, removed) is some(series) and series.size <= allowance {
      return :reduced(removed, series)
    }
  }

  fewest = Set.of(family.series.map(series => {
    (series.labels.filter(label => not (gone + permitted).has(label.name)), series.part)
  })).size

  :withheld(if fewest > allowance { "at least {fewest}" } else { "mixed bounds" })
}

fn is_reported(fate: Fate, outcome: Outcome) -> Bool {
  match (fate, outcome) {
    (:unchanged, :unchanged) => true
    (:reduced(removed, _), :reduced(reported)) => reported == removed
    (:withheld(why), :withheld(reason)) => match reason {
      :malformed(flaw) => why == "malformed" and flaw.fault == :repeated_series
      :no_rule => why == "no rule"
      :summed_quantiles => why == "summed quantiles"
      :too_many_series(fewest) => why == "at least {fewest}"
      :bounds_differ(:to_fit) => why == "mixed bounds"
      :bounds_differ(:to_lose_unwanted) => why == "unwanted bounds"
      :search_limit => why == "out of steps"
      :unwanted_but_protected => why == "protected"
      :out_of_range => false
    }
    else => false
  }
}

// Checks a family's report, and returns what the page should have for it.
pub fn expect_fate(fate: Fate, family: Family, policy: Policy, report: FamilyReport) -> Text {
  lines: List<Text> = match fate {
    :unchanged => family.lines
    :reduced(_, series) => series.map(each => reduced_line(family, each))
    :withheld(_) => []
  }

  expect is_reported(fate, report.outcome)
  expect report == FamilyReport {
    name: family.name,
    kind: family.kind,
    allowance: allowance_of(family, policy),
    series_before: family.series.size,
    series_after: lines.size,
    outcome: report.outcome,
    ran_out_of_steps: fate is :reduced(_, _) and report.ran_out_of_steps,
  }

  if fate is :withheld(_) { "" } else { (family.headers + lines).join("\n") + "\n" }
}

test "the library agrees with the model" (seed: u64) {
  var rng = random.new(seed)
  for _ in 0..10 {
    case = draw_case(edit rng)
    reduction = reduce(case.page, case.policy)
    expect reduction.families.size == case.families.size

    var page = ""
    for i, family in case.families {
      fate = best_fate(family, case.policy)
      page.add(expect_fate(fate, family, case.policy, reduction.families[i]))
    }

    expect reduction.page == page
    expect not reduction.families.any(report => report.ran_out_of_steps)
    expect reduce(reduction.page, case.policy).page == reduction.page
  }
}

test "a search that's cut short may remove more, but breaks no rule" (seed: u64) {
  var rng = random.new(seed)
  for _ in 0..10 {
    case = draw_case(edit rng)
    policy = Policy { ..case.policy, max_search_steps: u32(rng.below(5)) }
    reduction = reduce(case.page, policy)

    var page = ""
    for i, family in case.families {
      report = reduction.families[i]
      var fate = best_fate(family, policy)
      unwanted = unwanted_labels(family, policy)
      if report.outcome is :reduced(removed) and removed != unwanted {
        rule = rule_of(family, policy) else panic("a label was chosen with no rule")
        series = series_without(family, rule, removed) else panic("different parts were combined")
        expect fate is :reduced(_, _) and series.size <= allowance_of(family, policy)
        expect removed
          == unwanted + permitted_labels(family, policy).filter(label => removed.has(label))
        fate = :reduced(removed, series)
      } else if report.outcome == :withheld(:search_limit) {
        // The search only gives up if some choice of labels would combine different parts.
        expect series_without(family, :sum, unwanted + permitted_labels(family, policy)) is none
        expect fate is :reduced(_, _) or fate == :withheld("mixed bounds")
        fate = :withheld("out of steps")
      }

      page.add(expect_fate(fate, family, policy, report))
    }

    expect reduction.page == page
  }
}

// Whether every metric has the same boundaries, and the same other parts.
fn is_alike(family: Family) -> Bool {
  metrics = family.series.group_by(series => series.labels)
  Set.of(metrics.map((_, metric) => metric.map(series => position(series.part)).sorted())).size == 1
}

test "a reduced family is marked if more steps would have removed other labels" (seed: u64) {
  var rng = random.new(seed)
  for _ in 0..10 {
    case = draw_case(edit rng)
    steps = rng.below(8)
    reduction = reduce(case.page, Policy { ..case.policy, max_search_steps: u32(steps) })
    for i, family in case.families {
      :reduced(removed) = reduction.families[i].outcome else continue
      :reduced(best, _) = best_fate(family, case.policy) else panic("the model doesn't reduce it")
      line = reduction.explanation.lines().first_where(each => each.starts_with("{family.name} ("))
        else panic("a reduced family isn't explained")

      is_marked = line.ends_with("; the search ran out of steps")
      expect reduction.families[i].ran_out_of_steps == is_marked
      if removed != best { expect is_marked }
      if is_alike(family) and permitted_labels(family, case.policy).size < steps {
        expect not is_marked
      }
    }
  }
}

test "more labels are chosen as if the page had come without its unwanted ones" (seed: u64) {
  var rng = random.new(seed)
  for _ in 0..10 {
    case = draw_case(edit rng)
    policy = Policy { ..case.policy, max_search_steps: u32(rng.below(6)) }
    var roomy = Policy { ..policy, allowance: 1000 }, choosy = Policy { ..policy, unwanted: [] }
    for _, edit own in roomy.families { own.allowance = none }
    for _, edit own in choosy.families { own.unwanted = [] }

    expect reduce(case.page, policy).page == reduce(reduce(case.page, roomy).page, choosy).page
  }
}

test "a family is withheld for the same reason in any order of its lines" (seed: u64) {
  var rng = random.new(seed)
  for _ in 0..10 {
    case = draw_case(edit rng)
    for i, report in reduce(case.page, case.policy).families {
      // A malformed family's reason names a line.
      if report.outcome is :withheld(:malformed(_)) { continue }

      var lines = copy case.families[i].lines
      rng.shuffle(edit lines)
      page = (case.families[i].headers + lines).join("\n")
      expect reduce(page, case.policy).families == [report]
    }
  }
}

test "the drawn cases reach every fate, for every kind and rule" {
  var rng = random.new(1), reached = Set<Text>()
  for _ in 0..600 {
    case = draw_case(edit rng)
    for family in case.families {
      reached.add(match best_fate(family, case.policy) {
        :unchanged => "unchanged"
        :reduced(_, _) if rule_of(family, case.policy) is none => "no rule needed"
        :reduced(_, _) => "{family.kind.name} {rule_of(family, case.policy)?.name else ""}"
        :withheld(why) => why.trim_end_chars(ascii_set("0123456789 "))
      })
    }
  }

  expect reached.keys().sorted().join(", ")
    == "at least, counter sum, gauge max, gauge min, gauge sum, histogram sum, malformed, "
      + "mixed bounds, no rule, no rule needed, protected, summary max, summary min, summary sum, "
      + "summed quantiles, unchanged, untyped max, untyped min, untyped sum, unwanted bounds"
}
