import ./number

fn line(part: Part, text: Str) -> Line {
  Line { part, value: number.parse(text) else panic("the test's value can't be read") }
}

fn sample_history() -> History {
  bucket = Part { role: :bucket, bound: u64.max_value() }
  sum = Part { role: :sum, bound: 0 }

  var past = Past { kind: :histogram, lost: ["user", "code"], ran_out_of_steps: true }
  past.series.put([Label { name: "user", value: "é" }], [line(bucket, "1e308"), line(sum, "-0.25")])
  past.series.put(
    [Label { name: "user", value: `\"` }],
    [line(bucket, "NaN"), line(sum, "1e-1074")],
  )
  past.combined.put([], [line(bucket, "+Inf"), line(sum, "-Inf")])

  var history = History {}
  history.families.put("h", past)
  history.families.put("g", Past { kind: :gauge })
  history
}

test "a history reads back as it was written" {
  history = if each(true, false) { sample_history() } else { History {} }
  stored = encode(history)
  expect decode(stored) == history
}

test "no bytes are an empty history" { expect decode([]) == History {} }

test "a history that's cut short or added to is refused" {
  stored = encode(sample_history())
  for size in 1..stored.size { expect decode(stored[..size]) is none }
  expect decode(stored + stored) is none
  expect decode(stored + [0]) is none
}

test "a history with any one byte changed is refused" {
  var stored = encode(sample_history())
  for at in 0..stored.size {
    for change in 1..=255 {
      stored[at] ^= u8(change)
      expect decode(stored) is none
      stored[at] ^= u8(change)
    }
  }
}

// The checksum of no bytes is 0, and a crash can leave a file full of zeros.
test "zeros aren't a history" { expect decode(List.filled(each(1..40), u8(0))) is none }
