import ./page

// Merges a family `m` without its label `user`, and describes each metric that's left.
fn merged(kind: Str, rule: Rule, lines: [Str]) -> List<Text>? {
  text = "# TYPE m {kind}\n" + lines.join("\n").replace("'", "\"")
  families = page.parse(text) catch _ { panic("the test's page can't be read") }
  metrics = try merge(families[0].metrics, Set.of<Str>(["user"]), rule)
  metrics.map((labels, readings) => {
    values = readings.map(reading => match reading.timestamp {
      some(ms) => "{reading.value}@{ms}"
      none => "{reading.value}"
    })

    "{labels.map(label => label.value).join(",")}: {values.join(" ")}"
  })
}

test "values are combined only with those that have the same labels left" {
  lines: List<Str> = [`m{job='a',user='1'} 2`, `m{job='b',user='1'} 7`, `m{user='2',job='a'} 3`]
  expect merged("gauge", :sum, lines) == ["a: 5", "b: 7"]
  expect merged("gauge", :min, lines) == ["a: 2", "b: 7"]
  expect merged("gauge", :max, lines) == ["a: 3", "b: 7"]
}

test "an empty label, and a label that a line never had, don't keep it apart" {
  expect merged("counter", :sum, [`m{job='',user='1'} 1`, `m{user='2'} 2`, `m 4`]) == [": 7"]
}

test "histograms are added bucket by bucket, however their boundaries are spelled" {
  expect merged("histogram", :sum, [
    `m_bucket{user='1',le='1'} 1`,
    `m_bucket{user='1',le='+Inf'} 2`,
    `m_sum{user='1'} 3.5`,
    `m_sum{user='2'} 40`,
    `m_bucket{user='2',le='Inf'} 20`,
    `m_bucket{user='2',le='1.0'} 10`,
  ]) == [": 11 22 43.5"]
}

test "histograms with different parts aren't added" {
  first: Str = `m_bucket{user='1',le='1'} 1`
  same: Str = `m_bucket{user='2',le='1'} 1`
  expect merged("histogram", :sum, [first, `m_bucket{user='2',le='2'} 1`]) is none
  expect merged("histogram", :sum, [first, same, `m_bucket{user='2',le='2'} 1`]) is none
  expect merged("histogram", :sum, [first, same, `m_count{user='1'} 1`]) is none
  expect merged("histogram", :sum, [first, `m_bucket{job='a',le='2'} 5`]) == [": 1", "a: 5"]
}

test "a summary's quantiles follow the rule, and its sum and count are added" {
  lines: List<Str> = [
    `m{user='1',quantile='0.9'} 8`,
    `m_sum{user='1'} 1.5`,
    `m_count{user='1'} 10`,
    `m{user='2',quantile='0.9'} 5`,
    `m_sum{user='2'} 3`,
    `m_count{user='2'} 20`,
  ]
  expect merged("summary", :max, lines) == [": 8 4.5 30"]
  expect merged("summary", :min, lines) == [": 5 4.5 30"]
}

test "a combined line has the latest timestamp, or none if any line had none" {
  expect merged("counter", :sum, [`m{user='1'} 1 90`, `m{user='2'} 1 50`]) == [": 2@90"]
  expect merged("counter", :sum, [`m{user='1'} 1 90`, `m{user='2'} 1`, `m 1 50`]) == [": 3"]
}
