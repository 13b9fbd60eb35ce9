// Draws pages and policies for the model. Nothing here calls the library.

import random { Rng }
import /src/policy { FamilyPolicy, Policy, Rule }
import /src/syntax { Kind }

pub type Value = hundredths(i128) | infinity | negative_infinity | nan

// Which line of a metric this is. Parts sort in the order that they're written.
pub type Part = plain | bucket(Int) | quantile(Int) | sum | count

// Each boundary's spellings, in rising order.
const bounds: List<List<Text>> = [
  ["-1", "-1.0"],
  ["0", "-0", "0e3"],
  ["0.5", "5e-1"],
  ["1", "1.0", "+1"],
  ["1.0000000000000002"],
  ["10", "1e1"],
  ["+Inf", "Inf"],
]

pub data Label { name: Text, value: Text }

// The labels are sorted by name, and none is empty. `bound_text` spells the part's bound.
pub data Series { labels: List<Label>, part: Part, bound_text: Text, value: Value, timestamp: Int? }

// `lines[i]` is how the page spells `series[i]`.
pub data Family {
  name: Text,
  kind: Kind,
  headers: List<Text>,
  series: List<Series>,
  lines: List<Text>,
}

// The families are in the order that they first appear on the page.
pub data Case { families: List<Family>, page: Text, policy: Policy }

pub const label_names: List<Text> = ["a", "ab", "b", "z"]

const label_values: List<Text> = [
  "1",
  "01",
  "x",
  "x ",
  " x",
  "X",
  "é",
  `\\`,
  `\"`,
  `x\n`,
  `},b=\"#`,
]

fn pick<T: Copy + Owned>(edit rng: Rng, items: [T]) -> T { items[rng.below(items.size)] }

pub fn draw_case(edit rng: Rng) -> Case {
  // No name is a part of another family, though some look it.
  names = rng.sample<Text>(["m", "m_total", "m:rate", "n_sum", "o_bucket"], 1 + rng.below(3))
  var families = List<Family>()
  for name in names { families.push(draw_family(edit rng, name)) }

  policy = draw_policy(edit rng, families)
  page = draw_page(edit rng, families)
  Case { families, page, policy }
}

// Draws a run of one service's pages. Its metrics and families come and go, and mostly grow. Now
// and then a family's parts or type change, or the policy does.
pub fn draw_scrapes(edit rng: Rng, count: Int) -> List<Case> {
  Case { families: first, policy: first_policy, .. } = draw_case(edit rng)
  var service = first, policy = first_policy, scrapes = List<Case>()
  is_tame = rng.chance(0.5)
  for _ in 0..count {
    var families = List<Family>()
    for edit family in service {
      if rng.chance(0.05) { family = draw_family(edit rng, family.name) }
      for edit series in family.series { series.value = draw_next(edit rng, series.value, is_tame) }

      shown = draw_shown(edit rng, family)
      if not (shown.headers + shown.lines).is_empty() and rng.chance(0.95) { families.push(shown) }
    }

    if rng.chance(0.15) { policy = draw_policy(edit rng, service) }
    scrapes.push(Case { families, page: draw_page(edit rng, families), policy })
  }

  scrapes
}

// A tame value is finite and isn't negative, though it may still fall.
fn draw_next(edit rng: Rng, last: Value, is_tame: Bool) -> Value {
  next: Value = if last is :hundredths(n) and rng.chance(0.85) {
    :hundredths(n + rng.below(3) * 25)
  } else {
    draw_value(edit rng)
  }

  if not is_tame or (next is :hundredths(n) and n >= 0) { next } else { :hundredths(0) }
}

// What one page has of a family.
fn draw_shown(edit rng: Rng, family: Family) -> Family {
  presence = pick(edit rng, [0.3, 0.8, 1.0])
  present =
    Set.of(family.series.map(series => series.labels)).keys().filter(_ => rng.chance(presence))
  missing: Part? = if rng.chance(0.15) { pick(edit rng, family.series).part } else { none }

  var series = family.series.filter(each => present.has(each.labels) and each.part != missing)
  rng.shuffle(edit series)
  lines = series.map(each => draw_line(edit rng, family.name, family.kind, each))
  Family { ..family, series, lines }
}

fn draw_family(edit rng: Rng, name: Str) -> Family {
  kind = pick<Kind>(edit rng, Kind.all + [:histogram, :histogram, :summary])
  var headers = List<Text>()
  if rng.chance(0.5) { headers.push("# HELP {name} It's \"{name}\".") }
  if kind != :untyped or rng.chance(0.5) { headers.push("# TYPE {name} {kind.name}") }

  var series = draw_series(edit rng, kind)
  if rng.chance(0.03) {
    series.push(Series { ..pick(edit rng, series), value: :hundredths(1) })
  }

  rng.shuffle(edit series)

  var lines = List<Text>()
  for each in series { lines.push(draw_line(edit rng, name, kind, each)) }
  Family { name, kind, headers, series, lines }
}

fn draw_series(edit rng: Rng, kind: Kind) -> List<Series> {
  // With only two values and a gap, many metrics meet.
  values = rng.sample(label_values, 2) + [""]
  (has_buckets, has_quantiles) = match kind {
    :histogram => (true, false)
    :summary => (false, rng.chance(0.6))
    :counter | :gauge | :untyped => (rng.chance(0.3), rng.chance(0.3))
  }

  layouts = List.filled_by(3, _ => draw_parts(edit rng, kind, has_buckets, has_quantiles))
  has_numbers = values.any(value => value.to_float() is not none)

  var names = copy label_names
  extra = pick<Text>(edit rng, ["le", "quantile"])
  if rng.chance(0.3)
      and layouts.all(parts => parts.all(part => is_ordinary(extra, has_numbers, kind, part))) {
    names.insert(3, extra)
  }

  layout_label = rng.below(names.size + 2)
  timestamp_chance = pick(edit rng, [0.0, 0.0, 0.8, 1.0])

  var series = List<Series>()
  for _ in 0..=rng.below(12) {
    choices = List.filled_by(names.size, _ => rng.below(3))
    labels = List
      .filled_by(names.size, i => Label { name: names[i], value: values[choices[i]] })
      .filter(label => label.value != "")
    if series.any(earlier => earlier.labels == labels) { continue }

    // Buckets are usually all alike or follow one label, as they do on real pages.
    for part in layouts[
      if rng.chance(0.05) { rng.below(3) } else { choices.get(layout_label) else 0 }
    ] {
      series.push(Series {
        labels,
        part,
        bound_text: if part is :bucket(at) | :quantile(at) {
          pick(edit rng, bounds[at])
        } else {
          ""
        },
        value: draw_value(edit rng),
        timestamp: if rng.chance(timestamp_chance) { rng.between(-5, 5) } else { none },
      })
    }
  }

  series
}

// Whether a line can have `le` or `quantile` as an ordinary label, and still be this part.
fn is_ordinary(name: Str, is_number: Bool, kind: Kind, part: Part) -> Bool {
  match part {
    :plain => not is_number
    :bucket(_) => name == "quantile"
    :quantile(_) => name == "le" and (kind == :summary or not is_number)
    :sum | :count => true
  }
}

// The two boundaries that are closest are the likeliest.
fn draw_bounds(edit rng: Rng) -> List<Int> {
  var drawn: List<Int> = [rng.between(3, 4)]
  if rng.chance(0.4) { _ = drawn.push_unique(rng.below(bounds.size)) }
  drawn
}

fn draw_parts(edit rng: Rng, kind: Kind, has_buckets: Bool, has_quantiles: Bool) -> List<Part> {
  var parts = List<Part>()
  if has_buckets { parts += draw_bounds(edit rng).map(at => Part.bucket(at)) }
  if has_quantiles { parts += draw_bounds(edit rng).map(at => Part.quantile(at)) }
  if kind is :histogram | :summary {
    if rng.chance(0.7) { parts.push(:sum) }
    if rng.chance(0.7) or parts.is_empty() { parts.push(:count) }
  } else if parts.is_empty() or rng.chance(0.1) {
    parts.push(:plain)
  }

  parts
}

fn draw_value(edit rng: Rng) -> Value {
  match rng.below(30) {
    0 => pick<Value>(edit rng, [:infinity, :negative_infinity, :nan])
    1..=6 => :hundredths(((i128(1) << 53) + rng.below(100)) * 100)
    7..=10 => :hundredths(i128(rng.next()) * 100 + rng.below(2))
    11..=16 => :hundredths(rng.between(-2, 2) * 50)
    else => :hundredths(rng.between(-2000, 2000))
  }
}

pub fn series_name(family: Str, kind: Kind, part: Part) -> Text {
  match part {
    :plain | :quantile(_) => family
    :bucket(_) => if kind == :histogram { "{family}_bucket" } else { family }
    :sum => "{family}_sum"
    :count => "{family}_count"
  }
}

// Each label as it's written, with any bound last.
pub fn label_pairs(series: Series) -> List<Text> {
  var pairs = series.labels.map(label => "{label.name}=\"{label.value}\"")
  if series.part is :bucket(_) { pairs.push("le=\"{series.bound_text}\"") }
  if series.part is :quantile(_) { pairs.push("quantile=\"{series.bound_text}\"") }
  pairs
}

pub fn plain_digits(value: Value) -> Text {
  match value {
    :hundredths(n) => {
      size = if n < 0 { -n } else { n }
      fraction = ".{size % 100 / 10}{size % 10}".trim_end_chars("0").trim_suffix(".")
      "{if n < 0 { "-" } else { "" }}{size / 100}{fraction}"
    }
    :infinity => "+Inf"
    :negative_infinity => "-Inf"
    :nan => "NaN"
  }
}

// Spells a series in one of the many ways that the format allows.
fn draw_line(edit rng: Rng, family: Str, kind: Kind, series: Series) -> Text {
  var pairs = label_pairs(series)
  unused = pick(edit rng, label_names)
  if rng.chance(0.3) and series.labels.all(label => label.name != unused) {
    pairs.push("{unused}=\"\"")
  }

  rng.shuffle(edit pairs)
  gap = pick<Text>(edit rng, ["", "", " ", "\t"])
  var line = gap + series_name(family, kind, series.part)
  if not pairs.is_empty() {
    last_comma = if rng.chance(0.2) { "," } else { "" }
    line.add("{gap}\{{pairs.join("{gap},{gap}")}{last_comma}{gap}}")
  }

  if series.value is :hundredths(n) and rng.chance(0.4) {
    line.add(pick<Text>(edit rng, [" {n}e-2", " {n}.0E-02", " {n * 1000}e-5"]))
  } else {
    line.add(" {gap}{plain_digits(series.value)}")
  }

  if series.timestamp is some(ms) { line.add(" {ms}") }
  line + gap
}

// Each family starts after the one before it has, and from then on their lines are mixed.
fn draw_page(edit rng: Rng, families: [Family]) -> Text {
  if families.is_empty() { return "\n" }

  var waiting = families.map(family => (family.headers + family.lines).reversed())
  var page = "", started = 0
  while waiting.any(lines => not lines.is_empty()) {
    at = rng.below(min(started + 1, waiting.size))
    started = max(started, at + 1)
    page.add(waiting[at].pop() else continue)
    page.add(pick<Text>(edit rng, ["\n", "\n", "\n", "\r\n", "\n\n", "\n# m 1\n"]))
  }

  page
}

fn draw_policy(edit rng: Rng, families: [Family]) -> Policy {
  unwanted_chance = pick(edit rng, [0.0, 0.0, 0.0, 0.05, 0.2])
  var policy = Policy {
    allowance: draw_allowance(edit rng, pick(edit rng, families)),
    removable: draw_labels(edit rng, "*", 0.7),
    protected: draw_labels(edit rng, "other", 0.08),
    unwanted: draw_labels(edit rng, "other", unwanted_chance),
  }

  for family in families {
    if rng.chance(0.15) { continue }
    policy.families[family.name] = FamilyPolicy {
      allowance: if rng.chance(0.7) { draw_allowance(edit rng, family) } else { none },
      removable: draw_labels(edit rng, "*", pick(edit rng, [0.2, 0.5])),
      protected: draw_labels(edit rng, "other", 0.05),
      unwanted: draw_labels(edit rng, "other", unwanted_chance),
      rule: if rng.chance(0.9) { pick(edit rng, Rule.all) } else { none },
    }
  }

  policy
}

fn draw_allowance(edit rng: Rng, family: Family) -> Int { rng.below(family.series.size + 2) }

fn draw_labels(edit rng: Rng, extra: Text, chance: F64) -> List<Text> {
  var labels = (label_names + ["le", "quantile", extra]).filter(_ => rng.chance(chance))
  rng.shuffle(edit labels)
  labels
}
