// A family is all the lines that belong to one metric name. Each sample line is one series.

import ./number { Number }
import ./syntax { Kind, Label, Sample }

// What a line measures, with the ending on its name and the label that holds its bound. A
// bare bucket is one whose family isn't declared as a histogram, and so has the line's whole name.
pub table Role | suffix: Str | bound_label: Str? {
  value        | ""          | none
  bucket       | "_bucket"   | "le"
  bare_bucket  | ""          | "le"
  quantile     | ""          | "quantile"
  sum          | "_sum"      | none
  count        | "_count"    | none
}

// Which line of a metric a reading is. `bound` stands for the bucket's boundary or the quantile,
// and sorts as that number does. It's 0 for the other roles.
pub data Part { role: Role, bound: u64 }

pub type Reading {
  pub readonly part: Part,
  pub readonly bound_text: Str,
  pub value: Number,
  pub timestamp: Int?,
  line_number: Size,
}
  // The boundary that's compared is always the one that's written.
  claim if @part.role.bound_label is not none { parse_bound(@bound_text) == @part.bound }

// One line of a metric, whether it's on this page or in a history.
pub trait HasPart { which_part(self) -> Part }

pub Reading is HasPart {
  fn which_part(self) -> Part { @part }
}

// Whether two metrics can be combined line by line. They need the same boundaries, and if one has a
// sum or a count then so must the other, or the total would cover only some of the observations.
pub fn have_same_parts<T: HasPart>(a: [T], b: [T]) -> Bool {
  claim result
    == (a.size == b.size and every i in 0..a.size { a[i].which_part() == b[i].which_part() })

  if a.size != b.size { return false }
  for i in 0..a.size {
    if a[i].which_part() != b[i].which_part() { return false }
  }

  true
}

// A metric is the readings that share their labels: one for a plain counter or gauge, and several
// for a histogram or a summary. The labels are sorted by name, and leave out a bound and any empty
// value.
pub type Metrics = Map<List<Label>, List<Reading>>

pub fn add_counts(a: Size, b: Size) -> Size {
  Size.of(a + b) else panic("every series is a line of one page, so a count of them fits in a Size")
}

pub spec fn series_in(metrics: Metrics) -> Int { metrics.values().sum(readings => readings.size) }

// Each reading is one series.
pub fn count_readings(metrics: Metrics) -> Size {
  claim result == series_in(metrics)

  var count: Size = 0
  for _, readings in metrics { count = add_counts(count, readings.size) }
  count
}

// Why a family's lines don't make sense together.
pub table Fault   | message: Str {
  repeated_series | "repeats an earlier series"
  bad_bound       | "needs a number in its le or quantile label"
  stray_line      | "isn't a bucket, a sum or a count"
}

pub data Flaw { line_number: Size, fault: Fault }

pub data Family {
  name: Str,
  declared_kind: Kind? = none,
  help_line: Str? = none,
  sample_lines: List<Str> = [],
  metrics: Metrics = Map(),
  flaw: Flaw? = none,  // The first one on the page.
}

pub fn Family.kind(self) -> Kind { @declared_kind else :untyped }

// The role of a line that has the family's own name. Federation publishes buckets and quantiles as
// untyped, and some services as a counter or a gauge, but that doesn't make them plain values.
pub fn Family.own_role(self, labels: [Label]) -> Role {
  match @kind() {
    :histogram => :value
    :summary => :quantile
    :counter | :gauge | :untyped => {
      if has_bound(labels, "le") { return :bare_bucket }
      if has_bound(labels, "quantile") { :quantile } else { :value }
    }
  }
}

fn has_bound(labels: [Label], name: Str) -> Bool {
  labels.any(label => label.name == name and parse_bound(label.value) is not none)
}

// Every sample line has a reading, unless the family is flawed and so will be withheld.
pub spec fn Family.is_whole(self) -> Bool {
  @flaw is not none or series_in(@metrics) == @sample_lines.size
}

pub fn Family.add(edit self, take sample: Sample, role: Role, line: Str, line_number: Size) {
  from line
  spec key = metric_labels((old sample).labels, role)

  // A bucket or a quantile is never filed as a plain value, which could be added to any other.
  proved require if role == :value and @kind() != :histogram {
    every label in sample.labels {
      if label.name is "le" | "quantile" { parse_bound(label.value) is none }
    }
  }

  claim @sample_lines == old @sample_lines + [line]
  claim if (old self).is_whole() { @is_whole() }

  // Unless the family is flawed, the sample joins the metric that has exactly its labels.
  claim if @flaw is none {
    old @flaw is none
      and @metrics.get(key) is some(readings)
      and readings.last() is some(reading)
      and is_reading_of(reading, old sample, role)
      and identical(readings[..readings.size - 1], (old @metrics).get(key) else [])
  }

  claim every other: List<Label> {
    other == key or identical(@metrics.get(other), (old @metrics).get(other))
  }

  @sample_lines.push(line)
  if role == :value and @kind() == :histogram { return @note_flaw(line_number, :stray_line) }

  var labels = take sample.labels
  var bound_text: Str = "", bound: u64 = 0
  if role.bound_label is some(name) {
    at = labels.find_where(label => label.name == name)
      else return @note_flaw(line_number, :bad_bound)
    bound_text = labels.remove(at).value
    bound = parse_bound(bound_text) else return @note_flaw(line_number, :bad_bound)
  }

  // To Prometheus, a label with an empty value is the same as no label.
  labels.retain(label => not label.value.is_empty())

  // Most metrics have one reading, and spare room for more would be a third of a large page's
  // memory.
  edit readings = @metrics.get_or_insert(labels, [])
  if readings.is_empty() { readings.reserve_exact(1) }
  readings.push(Reading {
    part: Part { role, bound },
    bound_text,
    value: take sample.value,
    timestamp: sample.timestamp,
    line_number,
  })
}

// The labels that tell one metric from another.
spec fn metric_labels(labels: [Label], role: Role) -> [Label] {
  at = labels.find_where(label => label.name == role.bound_label)
  (if at is some(found) { labels.without(found) } else { labels }).filter(
    label => label.value != ""
  )
}

spec fn is_reading_of(reading: Reading, sample: Sample, role: Role) -> Bool {
  reading.value == sample.value
    and reading.timestamp == sample.timestamp
    and reading.part.role == role
    and if role.bound_label is some(name) {
      sample.labels.has(Label { name, value: reading.bound_text })
        and parse_bound(reading.bound_text) == reading.part.bound
    } else {
      reading.part.bound == 0
    }
}

// Bounds are compared as floats, as they are in storage, so "1", "1.0" and "1e0" are one boundary.
fn parse_bound(text: Str) -> u64? {
  bound = try (text.to_float() else text.bytes.to_inf_or_nan())
  if bound.is_nan() { return none }
  (if bound == 0.0 { 0.0 } else { bound }).ordered_bits()
}

spec fn spelled_float(text: Str) -> F64? { text.to_float() else text.bytes.to_inf_or_nan() }

// Every number is a boundary, and two are the same one only if they're equal to the last bit.
pub proof fn bounds_match_only_if_equal(a: Str, b: Str) {
  claim (parse_bound(a) is not none) == (spelled_float(a) is some(x) and not x.is_nan())
  claim if parse_bound(a) is not none and parse_bound(b) is not none {
    (parse_bound(a) == parse_bound(b))
      == (spelled_float(a) is some(x) and spelled_float(b) is some(y) and x == y)
  }
}

// Puts each metric's readings in order, and looks for repeats, which adding would count twice.
pub fn Family.finish(edit self) {
  claim @sample_lines == old @sample_lines
  claim if (old self).is_whole() { @is_whole() }
  claim is_reordered(@metrics, old @metrics)

  for at in 0..@metrics.size {
    edit readings = @metrics.value_at(at)
    readings.sort_by(reading => (Int(reading.part.role), reading.part.bound))
    if first_repeat(readings) is some(line_number) { @note_flaw(line_number, :repeated_series) }
  }
}

spec fn is_reordered(after: Metrics, before: Metrics) -> Bool {
  after.size == before.size and every at in 0..after.size {
    after.key_at(at) == before.key_at(at)
      and is_permutation(after.value_at(at), before.value_at(at))
  }
}

fn first_repeat(sorted: [Reading]) -> Size? {
  var lines = List<Size>()
  for i in 1..sorted.size {
    if sorted[i].part == sorted[i - 1].part { lines.push(sorted[i].line_number) }
  }

  lines.min()
}

fn Family.note_flaw(edit self, line_number: Size, fault: Fault) {
  if @flaw is some(earlier) and earlier.line_number < line_number { return }
  @flaw = Flaw { line_number, fault }
}
