// Follows runs of pages with a plain model of the history, which works out each line by itself.

import random
import /reducer { reduce_with_history }
import /src/policy { FamilyPolicy, Policy }
import /src/report { FamilyReport }
import /src/syntax { Kind }
import ./cases { Case, Family, Label, Part, Series, Value, draw_scrapes }
import ./model { Fate, best_fate, combine, expect_fate, position }

data Memory { kind: Kind, lost: List<Text>, series: List<Series>, written: List<Series> }

data Answer { fate: Fate, carried: i128 = 0, started_afresh: Bool = false }

fn may_lose(label: Text, family: Family, policy: Policy) -> Bool {
  own = model.own_policy(family, policy)
  listed = own.removable + policy.removable
  (listed.has(label) or listed.has("*") or model.listed_unwanted(family, policy).has(label))
    and not model.listed_protected(family, policy).has(label)
}

fn parts_of(all: [Series], labels: [Label]) -> List<Int> {
  all.filter(series => series.labels == labels).map(series => position(series.part)).sorted()
}

fn last_value(series: Series, memory: Memory) -> Value? {
  memory.series.first_where(
    last => last.labels == series.labels and last.part == series.part
  )?.value
}

fn has_fallen(series: Series, memory: Memory) -> Bool {
  last = last_value(series, memory) else return false
  series.value != :nan and last != :nan and combine(:min, series.value, last) != last
}

fn has_restarted(series: Series, family: Family, memory: Memory) -> Bool {
  if parts_of(family.series, series.labels) != parts_of(memory.series, series.labels) {
    return true
  }

  if series.part == :plain { return has_fallen(series, memory) }

  family.series.any(other => {
    other.labels == series.labels
      and other.part is :bucket(_) | :count
      and has_fallen(other, memory)
  })
}

fn hundredths(value: Value?) -> i128? {
  if value is some(:hundredths(n)) { n } else { none }
}

fn goes_into(series: Series, line: Series, removed: [Text]) -> Bool {
  series.part == line.part
    and series.labels.filter(label => not removed.has(label.name)) == line.labels
}

fn held_one_that_left(earlier: Series, family: Family, memory: Memory) -> Bool {
  memory.series.any(last => {
    goes_into(last, earlier, memory.lost) and family.series.all(now => now.labels != last.labels)
  })
}

// Returns none for a line that uses this page alone.
fn running_total(
  line: Series,
  lines: [Series],
  removed: [Text],
  family: Family,
  policy: Policy,
  memory: Memory,
) -> i128? {
  if family.kind is :gauge | :untyped or line.part is :quantile(_) { return none }

  var earlier_lines = memory.written.filter(each => goes_into(each, line, removed))
  if model.rule_of(family, policy) is none {
    earlier_lines.retain(each => not held_one_that_left(each, family, memory))
    if earlier_lines.is_empty() { return none }
  }

  var total: i128 = 0
  for earlier in earlier_lines {
    if parts_of(memory.written, earlier.labels) == parts_of(lines, line.labels) {
      total += try hundredths(earlier.value)
    }
  }

  for series in family.series.filter(each => goes_into(each, line, removed)) {
    total += try hundredths(series.value)
    if not has_restarted(series, family, memory) {
      total -= try hundredths(last_value(series, memory))
    }
  }

  total
}

fn answer_for(family: Family, policy: Policy, remembered: Memory?) -> Answer {
  today = best_fate(family, policy)
  memory = remembered else return Answer { fate: today }
  if family.series.is_empty() { return Answer { fate: today } }

  fate = best_fate(family, policy, memory.lost)
  if family.kind != memory.kind
      or not memory.lost.all(label => may_lose(label, family, policy))
      or fate is :withheld(_) {
    started_afresh = today is not :withheld(_)
    return Answer { fate: today, started_afresh }
  }

  :reduced(removed, sums) = fate else return Answer { fate }
  var lines = copy sums, carried: i128 = 0
  for edit line in lines {
    total = running_total(line, sums, removed, family, policy, memory) else continue
    if family.kind == :counter or line.part == :count {
      carried += total - (hundredths(line.value) else panic("a finite total has a finite sum"))
    }

    line.value = :hundredths(total)
  }

  Answer { fate: :reduced(removed, lines), carried }
}

// Returns an answer for each family, and moves the memories on.
fn answers_for(case: Case, edit memories: Map<Text, Memory>) -> List<Answer> {
  answers = case.families.map(family => answer_for(family, case.policy, memories.get(family.name)))
  for i, family in case.families {
    Family { kind, series, .. } = family
    match answers[i].fate {
      :unchanged => memories[family.name] = Memory { kind, lost: [], series, written: series }
      :reduced(lost, written) => memories[family.name] = Memory { kind, lost, series, written }
      :withheld(_) => {}
    }
  }

  memories.retain((name, _) => {
    case.families.any(family => family.name == name and not family.series.is_empty())
  })

  answers
}

fn expect_agreement(run: [Case]) {
  var memories = Map<Text, Memory>(), history = List<u8>()
  for case in run {
    scrape = reduce_with_history(case.page, case.policy, history)
    expect scrape.reduction.families.size == case.families.size

    var page = ""
    for i, answer in answers_for(case, edit memories) {
      report = scrape.reduction.families[i]
      expect report.carried == cases.plain_digits(:hundredths(answer.carried))
      expect report.started_afresh == answer.started_afresh and not report.ran_out_of_steps

      rest = FamilyReport { ..report, carried: "0", started_afresh: false }
      page.add(expect_fate(answer.fate, case.families[i], case.policy, rest))
    }

    expect scrape.reduction.page == page
    history = scrape.history
  }
}

test "the library agrees with the model from page to page" (seed: u64) {
  var rng = random.new(seed)
  expect_agreement(draw_scrapes(edit rng, 10))
}

// The drawn policies seldom let a family with no rule lose a label on one page after another.
test "they agree while unwanted labels are listed, and rules come and go" (seed: u64) {
  var rng = random.new(seed), unwanted = List<Text>()
  var run = draw_scrapes(edit rng, 10)
  for edit case in run {
    if rng.chance(0.3) { unwanted += rng.sample(cases.label_names, 1) }
    case.policy = Policy { allowance: 100, unwanted }
    for family in case.families {
      if rng.chance(0.3) {
        case.policy.families[family.name] = FamilyPolicy { rule: :max }
      }
    }
  }

  expect_agreement(run)
}

test "the drawn runs carry values, lose more labels and start afresh, for every kind" {
  var rng = random.new(1), reached = Set<Text>()
  for _ in 0..150 {
    var memories = Map<Text, Memory>()
    for case in draw_scrapes(edit rng, 10) {
      before = copy memories
      for i, answer in answers_for(case, edit memories) {
        family = case.families[i]
        if answer.carried != 0 { reached.add("{family.kind.name} carried") }
        if answer.started_afresh { reached.add("{family.kind.name} afresh") }
        if answer.fate is :reduced(removed, _) and before.get(family.name) is some(memory) {
          if not answer.started_afresh and 0 < memory.lost.size < removed.size {
            reached.add("{family.kind.name} more")
          }
        }
      }
    }
  }

  expect reached.keys().sorted().join(", ")
    == "counter afresh, counter carried, counter more, gauge afresh, gauge more, "
      + "histogram afresh, histogram carried, histogram more, summary afresh, summary carried, "
      + "summary more, untyped afresh, untyped more"
}
