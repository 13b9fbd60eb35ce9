// Writes families in the text format.

part write_spec

import ./decision { Decision }
import ./family { Family, Reading }
import ./syntax { Label }

pub fn add_family(edit page: Text, family: Family, decision: Decision) {
  claim page.bytes == (old page).bytes + family_text(family, decision)

  match decision {
    :unchanged => {
      add_headers(edit page, family)
      for line in family.sample_lines { page.add("{line}\n") }
    }
    :reduced(reduced) => {
      add_headers(edit page, family)
      for labels, readings in reduced.metrics {
        for reading in readings { add_sample(edit page, family.name, labels, reading) }
      }
    }
    :withheld(_) => {}
  }
}

fn add_headers(edit page: Text, family: Family) {
  claim page.bytes == (old page).bytes + headers(family)

  if family.help_line is some(line) { page.add("{line}\n") }
  if family.declared_kind is some(kind) { page.add("# TYPE {family.name} {kind.name}\n") }
}

fn add_sample(edit page: Text, family_name: Str, labels: [Label], reading: Reading) {
  claim page.bytes == (old page).bytes + sample_line(family_name, labels, reading)

  role = reading.part.role
  page.add("{family_name}{role.suffix}")

  var pairs = labels.map(label => "{label.name}=\"{label.value}\"")
  if role.bound_label is some(name) { pairs.push("{name}=\"{reading.bound_text}\"") }
  if not pairs.is_empty() { page.add("\{{pairs.join(",")}}") }

  page.add(" {reading.value}")
  if reading.timestamp is some(ms) { page.add(" {ms}") }
  page.add("\n")
}
