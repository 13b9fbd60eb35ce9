// Writes families in the text format.

import ./decision { Decision }
import ./family { Family }

pub fn add_family(edit page: Text, family: Family, decision: Decision) {
  match decision {
    :unchanged => {
      add_headers(edit page, family)
      for line in family.sample_lines { page.add("{line}\n") }
    }
    :withheld(_) => {}
  }
}

fn add_headers(edit page: Text, family: Family) {
  if family.help_line is some(line) { page.add("{line}\n") }
  if family.declared_kind is some(kind) { page.add("# TYPE {family.name} {kind.name}\n") }
}
