// Damages a realistic page at random. It has to be refused at the right line, or else be reduced
// with every rule kept.

import random { Rng }
import /reducer { Problem, reduce, reduce_with_history }
import /src/number { Number }
import /src/policy { FamilyPolicy, Policy }
import /src/report { FamilyReport }
import /src/syntax { Sample }

const sound_page: [u8] = embed "service.txt"

fn service_policy() -> Policy {
  Policy {
    allowance: 5,
    removable: ["user", "*"],
    protected: ["tenant"],
    families: Map.of_pairs<Text, FamilyPolicy>([
      ("request_seconds", FamilyPolicy { allowance: 11 }),
      ("gc_pause_seconds", FamilyPolicy { rule: :max }),
      ("queue_depth", FamilyPolicy { allowance: 2, rule: :sum }),
      ("cache_hit_ratio", FamilyPolicy { allowance: 1 }),
    ]),
  }
}

// Pieces of the format, which get further into the reader than random bytes do.
const fragments: List<Text> = [
  "\n",
  "\r",
  " ",
  "#",
  "\"",
  "\\",
  "\{",
  "}",
  ",",
  "=",
  ".",
  "-",
  "0",
  "9",
  "e308",
  "e-1074",
  "NaN",
  "Inf",
  "_sum",
  "_bucket",
  `le="1",`,
  `tenant="",`,
  "\u{0}",
  "\u{feff}",
  "é",
  "99999999999999999999",
  "# TYPE up histogram\n",
  "# TYPE request summary\n",
]

fn damage(edit rng: Rng, page: [u8]) -> List<u8> {
  at = rng.below(page.size + 1)
  end = min(at + 1 + rng.below(if rng.chance(0.8) { 2 } else { 80 }), page.size)
  fragment = fragments[rng.below(fragments.size)]
  var lines = page.split('\n').map(line => copy line)
  (line, other_line) = (rng.below(lines.size), rng.below(lines.size))

  match rng.below(9) {
    0 => return copy page[..at]
    1 => return concat([page[..at], page[end..]])
    2 => return concat([page[..end], page[at..]])
    3 => return concat([page[..at], rng.bytes(end - at), page[end..]])
    4 => return concat([page[..at], fragment, page[at..]])
    5 => return concat([page[..at], fragment, page[end..]])
    6 => _ = lines.remove(line)
    7 => lines.insert(line, lines[other_line])
    else => lines.swap(line, other_line)
  }

  lines.join("\n")
}

// The samples that a page has under this family's names, read a line at a time.
fn samples_of(page: Str, family: FamilyReport) -> List<Sample> {
  from page

  suffixes: List<Str> = match family.kind {
    :histogram => ["", "_bucket", "_sum", "_count"]
    :summary => ["", "_sum", "_count"]
    else => [""]
  }

  var samples = List<Sample>()
  for line in page.lines() {
    if not line.trim_start().starts_with(family.name) { continue }
    if syntax.parse_line(line) is :sample(sample)
        and suffixes.any(suffix => sample.name == "{family.name}{suffix}") {
      samples.push(sample)
    }
  }

  samples
}

// Adds up the samples that have the same name, tenant and boundary.
fn totals(samples: [Sample]) -> Map<Text, Text> {
  var sums = Map<Text, Number>()
  for sample in samples {
    tenant = sample.labels.first_where(label => label.name == "tenant")?.value else ""
    bound = sample.labels.first_where(label => label.name == "le")?.value else ""
    key = "{sample.name} {tenant} {bound.to_float() else bound.bytes.to_inf_or_nan() else 0.5}"
    sums[key] = if sums.get(key) is some(sum) { sum.plus(sample.value) } else { sample.value }
  }

  Map.of_pairs(sums.map((key, sum) => (copy key, "{sum}")))
}

// Returns false if the page is refused.
fn expect_no_harm(page: [u8]) -> Bool {
  policy = service_policy()
  reduction = reduce(page, policy) catch problem {
    :bad_page(bad) = problem else panic("the policy was refused")
    expect_first_bad_line(page, bad.line_number, bad.message)
    return false
  }

  text = page.utf8() else panic("a page that isn't UTF-8 was accepted")
  expect reduction.families.sum(family => family.series_before) == sample_count(text)
  expect reduction.families.sum(family => family.series_after) == sample_count(reduction.page)
  expect reduce(reduction.page, policy).page == reduction.page

  for family in reduction.families {
    // A HELP line for a histogram's `_sum` makes a family that has none of those samples.
    if family.series_before == 0 { continue }

    (before, after) = (samples_of(text, family), samples_of(reduction.page, family))
    expect before.size == family.series_before and after.size == family.series_after
    expect after.size <= (policy.families.get(family.name)?.allowance else policy.allowance)
    if family.outcome is :withheld(_) {
      expect after.is_empty()
      expect reduction.explanation.contains("\n{family.name} ({before.size} series")
    } else if family.kind is :counter | :histogram or family.name == "queue_depth" {
      expect totals(after) == totals(before)
    } else if family.name != "gc_pause_seconds" {
      expect after == before
    }
  }

  true
}

fn sample_count(page: Str) -> Int {
  page.lines().count(line => not line.is_blank() and not line.trim_start().starts_with("#"))
}

// The page can be read up to this line, and not with it. Bad UTF-8 is looked for first.
fn expect_first_bad_line(page: [u8], line_number: Int, message: Str) {
  lines = page.split('\n').map(line => concat([line, "\n"]))
  before = lines[..line_number - 1].flat_map(line => line)
  if page.utf8() is none {
    expect message == "the text isn't UTF-8"
    expect before.utf8() is not none and lines[line_number - 1].utf8() is none
    return
  }

  through = page.first_items(before.size + lines[line_number - 1].size)
  expect reduce(before, service_policy()) succeeds
  expect reduce(through, service_policy()) fails :bad_page(_)
}

test "the sound page has families of every outcome" {
  expect expect_no_harm(sound_page)
  expect reduce(sound_page, service_policy()).explanation.lines()[0]
    == "36 series in, 22 out. Families: 2 unchanged, 4 reduced, 1 withheld."
}

test "a page that's cut short anywhere does no harm" {
  for size in 0..sound_page.size { _ = expect_no_harm(sound_page[..size]) }
}

test "with a history, a page is refused at its last line unless it's cut between two" {
  policy = service_policy()
  history: List<u8> = each([], reduce_with_history(sound_page, policy, []).history)
  var line_number = 1
  for at, byte in sound_page {
    cut = sound_page[..at + 1]
    if byte == '\n' {
      expect reduce_with_history(cut, policy, history) succeeds
      line_number += 1
    } else {
      expect reduce_with_history(cut, policy, history) fails :bad_page(bad)
        and bad.line_number == line_number
    }
  }
}

test "a page that's damaged at random does no harm" (seed: u64) {
  var rng = random.new(seed)
  for _ in 0..5 {
    var page = copy sound_page
    for _ in 0..=rng.below(3) { page = damage(edit rng, page) }
    _ = expect_no_harm(page)
  }
}

test "damage often leaves a page readable, and often doesn't" {
  var rng = random.new(1), accepted = 0
  for _ in 0..200 {
    if expect_no_harm(damage(edit rng, sound_page)) { accepted += 1 }
  }

  expect 50 <= accepted <= 150
}
