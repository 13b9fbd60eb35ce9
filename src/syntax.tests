// What was read from a line, in a form that's easy to compare.
fn described(text: Str) -> Text {
  line = parse_line(text) catch mistake { return mistake.name }
  match line {
    :comment => "comment"
    :help(name) => "help {name}"
    :type_of(name, kind) => "{kind.name} {name}"
    :sample(sample) => {
      labels = sample.labels.map(label => "{label.name}=<{label.value}>").join(" ")
      time = if sample.timestamp is some(ms) { " at {ms}" } else { "" }
      "{sample.name} [{labels}] {sample.value}{time}"
    }
  }
}

test "comments and headers are told apart" {
  expect described("") == "comment"
  expect described("  # HELPFUL words") == "comment"
  expect described("# HELP up Whether it's up.") == "help up"
  expect described("# HELP up") == "help up"
  expect described("#\tTYPE  job:rate gauge ") == "gauge job:rate"
}

test "a sample has a name, labels, a value and perhaps a timestamp" {
  expect described("up 1") == "up [] 1"
  expect described(`up{}1`) == "up [] 1"
  expect described(`hits{path="/",code="200"} 1027 1395066363000`)
    == "hits [code=<200> path=</>] 1027 at 1395066363000"
  expect described(` hits { a = "1" , b="" , }  +Inf  -3 `) == "hits [a=<1> b=<>] +Inf at -3"
}

test "a label's value may hold anything" {
  expect described(`m{a=" x ",b=" "} 1`) == `m [a=< x > b=< >] 1`
  expect described(`m{a="},b=# é"} 1`) == `m [a=<},b=# é>] 1`
  expect described(`m{a="C:\\dir\n\"x\"",b="\\"} 1`) == `m [a=<C:\\dir\n\"x\"> b=<\\>] 1`
}

test "a name has letters, digits and underscores, and a metric's may have colons" {
  for code in 0..128 {
    c = Char(u8(code))
    may_start = "abcdefghijklmnopqrstuvwxyzABCDEFGHIJKLMNOPQRSTUVWXYZ_".contains("{c}")
    may_follow = may_start or "0123456789".contains("{c}")
    expect is_label_name("{c}x") == may_start and is_label_name("x{c}") == may_follow
    expect is_metric_name("{c}x") == (may_start or c == ':')
    expect is_metric_name("x{c}") == (may_follow or c == ':')
  }
}

test "names are read whole, and keep their case" {
  name = "Long_name9".repeat(each(1, 500))
  expect described("{name}:a\{{name}b=\"1\",{name}B=\"2\"} 3")
    == "{name}:a [{name}B=<2> {name}b=<1>] 3"
  expect described("# TYPE {name} gauge") == "gauge {name}"
}

test described {
  `9lives 1`               => "bad_metric_name"
  `disk-1 2`               => "bad_metric_name"
  `{a="1"} 1`              => "bad_metric_name"
  `# TYPE`                 => "bad_metric_name"
  `# TYPE m meter`         => "bad_type"
  `# TYPE m gauge too`     => "bad_type"
  `m{1a="x"} 1`            => "bad_label_name"
  `m{a:b="x"} 1`           => "bad_label_value"
  `m{,} 1`                 => "bad_label_name"
  `m{`                     => "bad_label_name"
  `m{a} 1`                 => "bad_label_value"
  `m{a=1} 1`               => "bad_label_value"
  `m{a="1} 1`              => "bad_label_value"
  `m{a="\t"} 1`            => "bad_escape"
  `m{a="\`                 => "bad_escape"
  `m{a="1" b="2"} 1`       => "unclosed_labels"
  `m{a="1",b="2",a="3"} 1` => "repeated_label"
  `m`                      => "bad_value"
  `m{a="1"} one`           => "bad_value"
  `m 1 2.5`                => "bad_timestamp"
  `m 1 2 3`                => "bad_timestamp"
}
