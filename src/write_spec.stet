// What the page holds for a family, byte for byte. None of this is built.

part of write

pub spec fn family_text(family: Family, decision: Decision) -> [u8] {
  match decision {
    :unchanged => headers(family) + family.sample_lines.flat_map(line => line.bytes + "\n")
    :reduced(reduced) => headers(family) + reduced.metrics.entry_list()
      .flat_map(entry => metric_text(family.name, entry.key, entry.value))
    :withheld(_) => []
  }
}

spec fn headers(family: Family) -> [u8] {
  help: [u8] = if family.help_line is some(line) { line.bytes + "\n" } else { [] }
  kind = family.declared_kind else return help
  help + "# TYPE " + family.name + " " + kind.name + "\n"
}

spec fn metric_text(name: Str, labels: [Label], readings: [Reading]) -> [u8] {
  readings.flat_map(reading => sample_line(name, labels, reading))
}

spec fn sample_line(name: Str, labels: [Label], reading: Reading) -> [u8] {
  role = reading.part.role
  bound: [[u8]] = if role.bound_label is some(label) {
    [pair(label, reading.bound_text)]
  } else {
    []
  }

  pairs = labels.map(label => pair(label.name, label.value)) + bound
  braces: [u8] = if pairs.size == 0 { [] } else { "\{".bytes + pairs.join(",") + "}" }
  time: [u8] = if reading.timestamp is some(ms) { " ".bytes + signed_decimal(ms) } else { [] }
  name.bytes + role.suffix + braces + " " + reading.value.spelling() + time + "\n"
}

spec fn pair(name: Str, value: Str) -> [u8] { name.bytes + "=\"" + value + "\"" }
