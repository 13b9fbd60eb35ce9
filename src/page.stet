// Groups the lines of a whole page into families.

import ./family { Family, Role }
import ./syntax { Kind, Mistake, is_sample }

pub data BadPage { line_number: Size, mistake: Mistake }

type Families = Map<Str, Family>

// Returns the families in the order that they first appear. A family's lines needn't be together.
// One line that can't be read fails the page, since nothing says which total it belonged to.
pub fn parse(page: [u8]) -> List<Family> fails BadPage {
  // Every sample line on the page is in some family, and has a reading there.
  claim if succeeds {
    every family in result { family.is_whole() }
  }

  claim if succeeds and page.utf8() is some(text) {
    result.sum(family => family.sample_lines.size) == text.lines().count(line => is_sample(line))
  }

  text = page.utf8() else fail BadPage { line_number: first_invalid_line(page), mistake: :not_utf8 }

  var families: Families = Map()
  for index, line in text.lines() {
    invariant line_count(families) == text.lines()[..index].count(each => is_sample(each))
    invariant every _, family in families { family.is_whole() }

    line_number = index + 1
    add_line(edit families, line, line_number) catch mistake {
      fail BadPage { line_number, mistake }
    }
  }

  spec total = line_count(families)
  var finished = List<Family>()
  for (_, family) in take families.into_list() { finished.push(family) }
  prove finished.sum(each => each.sample_lines.size) == total
  for edit family in finished { family.finish() }

  finished
}

// As `parse`, but a page that doesn't end with a newline may be a broken download, and is refused
// at its last line. Any other mistake is reported ahead of that.
pub fn parse_complete(page: [u8]) -> List<Family> fails BadPage {
  claim succeeds == (page.last() == '\n' and parse(page) succeeds)
  claim if succeeds { identical(result, parse(page)) }

  families = parse(without_broken_end(page))
  if page.last() != '\n' {
    fail BadPage { line_number: page.split('\n').count(), mistake: :cut_short }
  }

  families
}

// `parse` looks for bad UTF-8 first, so a character that's cut in two would hide an earlier
// mistake. An unfinished last line is therefore dropped from a page that isn't UTF-8.
fn without_broken_end(page: [u8]) -> [u8] {
  if page.last() == '\n' or page.utf8() is not none { return page }
  page[..if page.find_last('\n') is some(at) { at + 1 } else { 0 }]
}

fn first_invalid_line(page: [u8]) -> Size {
  index = page.split('\n').list().find_where(line => line.utf8() is none)
  (index else panic("invalid UTF-8 lies within some line")) + 1
}

fn add_line(edit families: Families, line: Str, line_number: Size) fails Mistake {
  from line
  claim if (every _, family in old families { family.is_whole() }) {
    every _, family in families { family.is_whole() }
  }

  claim if succeeds {
    line_count(families) == line_count(old families) + if is_sample(line) { 1 } else { 0 }
  }

  match take syntax.parse_line(line) {
    :comment => {}
    :help(name) => {
      edit family = families.get_or_insert(name, Family { name })
      if family.help_line is none { family.help_line = line }
    }
    :type_of(name, kind) => {
      if contradicts(families, name, kind) { fail :conflicting_type }
      families.get_or_insert(name, Family { name }).declared_kind = kind
    }
    :sample(sample) => {
      (name, part_role) = owner(families, sample.name) else (sample.name, Role.value)
      edit family = families.get_or_insert(name, Family { name })
      role = if part_role == :value { family.own_role(sample.labels) } else { part_role }
      family.add(sample, role, line, line_number)
    }
  }
}

spec fn line_count(families: Families) -> Int {
  families.values().sum(family => family.sample_lines.size)
}

const suffixed_roles: [Role; 3] = [:bucket, :sum, :count]

table has_role(kind: Kind, role: Role) -> Bool {
  :histogram | :bucket or :sum or :count => true
  :summary   | :sum or :count            => true
  _          | _                         => false
}

// Finds the histogram or summary that a name such as `latency_sum` is a part of.
fn owner(families: Families, name: Str) -> (Str, Role)? {
  from name

  for role in suffixed_roles {
    base = name.strip_suffix(role.suffix) else continue
    if families.get(base) is some(family) and has_role(family.kind(), role) { return (base, role) }
  }

  none
}

// A type may be repeated, but can't change what an earlier line meant, or let two families share
// the name of a series.
fn contradicts(families: Families, name: Str, kind: Kind) -> Bool {
  if families.get(name) is some(family) and is_settled(family) { return family.kind() != kind }
  if owner(families, name) is not none { return true }

  suffixed_roles.any(role => {
    has_role(kind, role) and families.get("{name}{role.suffix}") is some(part) and is_settled(part)
  })
}

fn is_settled(family: Family) -> Bool {
  family.declared_kind is not none or not family.sample_lines.is_empty()
}
