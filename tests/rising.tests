// Reads runs of reduced pages as storage would, and looks for harm, whatever the rules are.

import crc
import random { Rng }
import /reducer { Reduction, reduce, reduce_with_history }
import /src/family { Family, have_same_parts }
import /src/number { Number }
import /src/page as pages
import /src/policy { Policy }
import /src/syntax
import ./cases { Case, draw_scrapes }

fn total(family: Family) -> Number {
  var sum = number.zero()
  for _, readings in family.metrics {
    for reading in readings { sum = sum.plus(reading.value) }
  }

  sum
}

fn expect_no_harm(case: Case, reduction: Reduction) {
  written = pages.parse(reduction.page)
  for i, family in pages.parse(case.page) {
    report = reduction.families[i]
    out = written.first_where(each => each.name == family.name) else {
      expect report.outcome is :withheld(_)
      continue
    }

    expect out.flaw is none and out.sample_lines.size <= case.policy.allowance_for(family.name)

    // Every metric still has a place with its own boundaries, under all the labels that must stay.
    removed: List<Text> = if report.outcome is :reduced(labels) { labels } else { [] }
    for labels, readings in family.metrics {
      kept = labels.filter(label => not removed.has(label.name))
      expect out.metrics.get(kept) is some(lines) and have_same_parts(lines, readings)

      // A counter's quantile is never combined or carried, so it only falls if the service's does.
      for at, reading in readings {
        if family.kind() == :counter and reading.part.role == :quantile {
          expect "{out.metrics[kept][at].value}" == "{reading.value}"
        }
      }
    }

    expect removed.all(label => case.policy.may_remove(family.name, label))

    unwanted = case.policy.unwanted + (case.policy.families.get(family.name)?.unwanted else [])
    for line in out.sample_lines {
      :sample(sample) = syntax.parse_line(line) else panic("a sample line isn't one")
      expect sample.labels.all(label => label.value == "" or not unwanted.has(label.name))
    }

    if family.kind() == :counter {
      carried = number.parse(report.carried) else panic("what's carried isn't a number")
      expect "{total(out).minus(carried)}" == "{total(family)}"
    }
  }
}

fn is_tame(family: Family) -> Bool {
  family.metrics.all((_, readings) => {
    readings.all(each => each.value is :finite(_) and not each.value.is_below(number.zero()))
  })
}

test "a counter's combined line never falls, and no other rule is broken" (seed: u64) {
  var rng = random.new(seed), history = List<u8>(), stored = "", wild = Set<Text>()
  for case in draw_scrapes(edit rng, 10) {
    scrape = reduce_with_history(case.page, case.policy, history)
    expect_no_harm(case, scrape.reduction)
    for family in pages.parse(case.page) {
      if not is_tame(family) { wild.add(family.name) }
    }

    for before in pages.parse(stored) {
      report = scrape.reduction.families.first_where(each => each.name == before.name) else continue
      if report.kind != :counter or report.outcome is not :reduced(_) { continue }
      if report.started_afresh or wild.has(before.name) { continue }

      for after in pages.parse(scrape.reduction.page).filter(each => each.name == before.name) {
        for labels, now in after.metrics {
          last = before.metrics.get(labels) else continue
          if not have_same_parts(now, last) { continue }
          for i, reading in now {
            if reading.part.role != :quantile { expect not reading.value.is_below(last[i].value) }
          }
        }
      }
    }

    history = scrape.history
    stored = scrape.reduction.page
  }
}

// Changes a byte to one from elsewhere in the history, and mends the checksum.
fn forged(edit rng: Rng, history: [u8]) -> List<u8> {
  var body = copy history[..history.size - 4]
  at = rng.below(body.size)
  body[at] = body[rng.below(body.size)]
  body.put_le32(crc.crc32c(0, body))
  body
}

test "a history that's forged is refused, or breaks no rule" (seed: u64) {
  var rng = random.new(seed), history = List<u8>()
  for case in draw_scrapes(edit rng, 4) {
    history = reduce_with_history(case.page, case.policy, history).history
    for _ in 0..10 {
      scrape = reduce_with_history(
        case.page,
        case.policy,
        forged(edit rng, history),
      ) catch :bad_history {
        continue
      }

      expect_no_harm(case, scrape.reduction)
    }
  }
}

test "a history never gets a family withheld that would be written without one" (seed: u64) {
  var rng = random.new(seed), history = List<u8>()
  for case in draw_scrapes(edit rng, 10) {
    var policy = copy case.policy
    policy.max_search_steps = u32(rng.below(6))
    scrape = reduce_with_history(case.page, policy, history)
    expect_no_harm(case, scrape.reduction)
    for i, alone in reduce(case.page, policy).families {
      report = scrape.reduction.families[i]
      if report.outcome is :withheld(_) { expect report == alone }
    }

    history = scrape.history
  }
}
