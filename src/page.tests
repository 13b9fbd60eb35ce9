import ./family { Flaw }

// Each family's name and type, and how many metrics and lines it has.
fn outline(page: Str) -> List<Text> {
  parse(page).map(family => {
    "{family.name} {family.kind().name} {family.metrics.size}/{family.sample_lines.size}"
  })
}

test "related lines are grouped, wherever they are" {
  page = """
    # HELP hits Requests served.
    # TYPE hits counter
    hits\{code="200"} 3
    # TYPE wait histogram
    wait_bucket\{le="1",job="a"} 1
    wait_bucket\{job="b",le="1"} 1
    wait_sum\{job="a"} 0.5
    # TYPE hits counter
    hits\{code="500"} 1
    wait_count\{job="a"} 1

    # TYPE pause summary
    pause\{quantile="0.5"} 2
    pause_count 7
    pause_bucket 1
    hits_count 2
    """
  expect outline(page) == [
    "hits counter 2/2",
    "wait histogram 2/4",
    "pause summary 1/2",
    "pause_bucket untyped 1/1",
    "hits_count untyped 1/1",
  ]
}

test "a page may be empty, or have other line endings" {
  expect outline("").is_empty()
  expect outline("a 1\r\nb 2") == ["a untyped 1/1", "b untyped 1/1"]
}

test "a histogram's readings are put in order of their boundaries" {
  page = """
    # TYPE h histogram
    h_count 1
    h_bucket\{le="+Inf"} 1
    h_bucket\{le="10"} 1
    h_bucket\{le="-1"} 0
    h_bucket\{le="9"} 1
    """
  families = parse(page)
  readings = families[0].metrics.value_at(0)
  expect readings.map(reading => reading.bound_text) == ["-1", "9", "10", "+Inf", ""]
}

test "a line that can't be read fails the page" {
  expect parse("a 1\n\nb x\n") fails BadPage { line_number: 3, mistake: :bad_value }
  expect parse(concat(["a 1\n# ", [0xff]])) fails BadPage { line_number: 2, mistake: :not_utf8 }
}

test "a type can't contradict an earlier line" {
  page = each(
    "# TYPE a gauge\n# TYPE a counter",
    "a 1\n# TYPE a counter",
    "a_sum 1\n# TYPE a summary",
    "# TYPE a_count gauge\n# TYPE a histogram",
    "# TYPE a histogram\n# TYPE a_count gauge",
  )
  expect parse(page) fails BadPage { line_number: 2, mistake: :conflicting_type }
}

test "the first flaw on the page is the one that's reported" {
  expect parse("m 1\nm 2\nm 3\n")[0].flaw == Flaw { line_number: 2, fault: :repeated_series }
  expect parse("# TYPE m histogram\nm_sum 1\nm_sum 2\nm 3\n")[0].flaw
    == Flaw { line_number: 3, fault: :repeated_series }
}

fn flaw(kind: Str, first: Str, second: Str) -> Text {
  page = "# TYPE m {kind}\n{first}\n{second}\n"
  Flaw { line_number, fault } = parse(page)[0].flaw else return "none"
  "{fault.name} at {line_number}"
}

test flaw {
  "counter", `m{a="1"} 1`, `m{a="2"} 1`                        => "none"
  "counter", `m{a="1",b="2"} 1`, `m{b="2",a="1"} 1`            => "repeated_series at 3"
  "counter", `m{a=""} 1`, `m 1`                                => "repeated_series at 3"
  "counter", `m{le="1"} 1`, `m{le="1.0"} 1`                    => "repeated_series at 3"
  "counter", `m{le="acme"} 1`, `m{le="NaN"} 1`                 => "none"
  "gauge", `m{quantile="0.9"} 1`, `m{quantile="0.90"} 1`       => "repeated_series at 3"
  "gauge", `m{quantile="high"} 1`, `m{quantile="NaN"} 1`       => "none"
  "histogram", `m_bucket{le="1"} 1`, `m_bucket{le="1.0"} 1`    => "repeated_series at 3"
  "histogram", `m_bucket{le="0"} 1`, `m_bucket{le="-0"} 1`     => "repeated_series at 3"
  "histogram", `m_bucket{le="0"} 1`, `m_bucket{le="5e-324"} 1` => "none"
  "histogram", `m_bucket 1`, `m 1`                             => "bad_bound at 2"
  "histogram", `m_sum 1`, `m_bucket{le="NaN"} 1`               => "bad_bound at 3"
  "histogram", `m_sum 1`, `m 1`                                => "stray_line at 3"
  "summary", `m_sum 1`, `m 1`                                  => "bad_bound at 3"
}
