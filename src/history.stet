// What's remembered of one service's last page, and the bytes that the collector stores it as.

import bytes { Bytes }
import crc
import ./family { HasPart, Metrics, Part, Reading }
import ./number { Number }
import ./syntax { Kind, Label }

pub data Line { part: Part, value: Number }

pub Line is HasPart {
  fn which_part(self) -> Part { @part }
}

// A family's values, filed as its metrics are.
pub type Lines = Map<List<Label>, List<Line>>

pub fn lines_of(readings: [Reading]) -> List<Line> {
  readings.map(reading => Line { part: reading.part, value: reading.value })
}

pub fn values_of(metrics: Metrics) -> Lines {
  from metrics
  claim are_values_of(result, metrics)

  var values: Lines = Map()
  values.reserve(metrics.size)
  for done in 0..metrics.size {
    proof keys_differ(metrics, done)
    values.put(metrics.key_at(done), lines_of(metrics.value_at(done)))
  }

  values
}

pub spec fn are_values_of(values: Lines, metrics: Metrics) -> Bool {
  values.size == metrics.size and every at in 0..values.size { is_copied(values, metrics, at) }
}

spec fn is_copied(values: Lines, metrics: Metrics, at: Int) -> Bool {
  (lines, readings) = (values.value_at(at), metrics.value_at(at))
  values.key_at(at) == metrics.key_at(at)
    and lines.size == readings.size
    and every i, line in lines {
      line.part == readings[i].part and line.value == readings[i].value
    }
}

pub proof fn keys_differ(metrics: Metrics, at: Int) {
  require 0 <= at < metrics.size
  claim every other in 0..at { metrics.key_at(other) != metrics.key_at(at) }
}

// One family, as of the last page that it was written on.
pub data Past {
  kind: Kind,
  // The labels that it has lost, in the order that they're reported.
  lost: List<Str> = [],
  ran_out_of_steps: Bool = false,
  // The service's own values. A gauge or an untyped family has no use for them, and keeps none.
  series: Lines = Map(),
  // What was written in their place, if it has lost any labels.
  combined: Lines = Map(),
}

pub fn Past.written(self) -> read Lines {
  // A family that has lost no label was written as it came.
  claim if @lost.size == 0 { identical(result, @series) } else { identical(result, @combined) }

  if @lost.is_empty() { @series } else { @combined }
}

pub data History is Bytes { families: Map<Str, Past> = Map() }

const checksum_size = 4

// A checksum follows the history, since a changed digit would otherwise read as another value.
pub fn encode(history: History) -> List<u8> {
  var stored = bytes.encode(history)
  stored.put_le32(crc.crc32c(0, stored))
  stored
}

// Returns none if the bytes are cut short or damaged. No bytes at all are an empty history.
pub fn decode(stored: [u8]) -> History? {
  from stored

  if stored.is_empty() { return History {} }

  body = try stored.slice(0, stored.size - checksum_size)
  if stored.le32(body.size) != crc.crc32c(0, body) { return none }
  bytes.try_decode<History>(body)
}

pub proof fn reads_back(history: History) { claim decode(encode(history)) == history }
