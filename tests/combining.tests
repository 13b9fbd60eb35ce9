// How the values of lines that meet are combined, and which lines stay apart.

import /reducer { reduce }
import /src/policy { Policy }
import ./pages { combined, page_of }

test "counters are added exactly, and keep the labels that they can" {
  page = page_of([
    `# TYPE hits counter`,
    `hits{user='a',path='C:\\ \'x\''} 9007199254740992`,
    `hits{user='a',path='/'} 1.5e+06 20`,
    `hits{user='b',path='C:\\ \'x\''} 1`,
    `hits{user='b',path='/'} 0.25 10`,
  ])
  reduction = reduce(page, Policy { allowance: 3, removable: ["user", "path"] })
  expect reduction.page == page_of([
    `# TYPE hits counter`,
    `hits{path='C:\\ \'x\''} 9007199254740993`,
    `hits{path='/'} 1500000.25 20`,
  ])
  expect reduction.explanation.lines() == [
    "4 series in, 2 out. Families: 0 unchanged, 1 reduced, 0 withheld.",
    "hits (4 series, allowance 3): reduced to 2 by removing user",
  ]
}

test "other readings combine only under a declared rule" {
  kind = each("gauge", "untyped")
  expect combined(kind, :sum, `m{u='a'} 2`, `m{u='b'} -5`) == "m -3"
  expect combined(kind, :min, `m{u='a'} 2`, `m{u='b'} -5`) == "m -5"
  expect combined(kind, :max, `m{u='a'} 2`, `m{u='b'} -5`) == "m 2"
  expect combined(kind, none, `m{u='a'} 2`, `m{u='b'} -5`)
    == "no rule is declared for combining its readings"
}

test "a rule can't change a counter's total" {
  expect combined("counter", :max, `m{u='a'} 2`, `m{u='b'} 5`) == "m 7"
}

test "a counter that isn't finite makes its total so" {
  expect combined("counter", none, `m{u='a'} 1`, `m{u='b'} Inf`) == "m +Inf"
  expect combined("counter", none, `m{u='a'} NaN`, `m{u='b'} 1`) == "m NaN"
}

test "a total that a reader would refuse is withheld" {
  expect combined("counter", none, `m{u='a'} 1e308`, `m{u='b'} 1e308`)
    == "a total would be too large for a 64-bit float"
}

test "one total that's too large is enough, and the other families are kept" {
  page = page_of([
    `# TYPE m histogram`,
    `m_count{job='small'} 1`,
    `m_sum{job='large',u='a'} -1e308`,
    `m_count{job='large',u='a'} 1`,
    `m_sum{job='large',u='b'} -1e308`,
    `m_count{job='large',u='b'} 1`,
    `up 1`,
  ])
  reduction = reduce(page, Policy { allowance: 3, removable: ["u"] })
  expect reduction.families[0].outcome == :withheld(:out_of_range)
  expect reduction.page == "up 1\n"
}

test "only the final total has to be in range" {
  page = page_of([`# TYPE m counter`, `m{u='a'} 1e308`, `m{u='b'} 1e308`, `m{u='c'} -1e308`])
  expect reduce(page, Policy { allowance: 1, removable: ["u"] }).page.lines()[1]
    == "m 1" + "0".repeat(308)
}

// Two tenants stay apart, and keep their spelling, when they lose another label.
fn expect_kept_apart(first: Str, second: Str) {
  header = "# TYPE m counter\n"
  page = header
    + "m\{tenant=\"{first}\",user=\"1\"} 1\n"
    + "m\{tenant=\"{second}\",user=\"2\"} 10\n"
    + "m\{tenant=\"{first}\",user=\"3\"} 100\n"
  expect reduce(page, Policy { allowance: 2, removable: ["*"], protected: ["tenant"] }).page
    == header + "m\{tenant=\"{first}\"} 101\nm\{tenant=\"{second}\"} 10\n"
}

test "label values that are nearly the same stay apart" {
  values: List<Text> = [
    "a",
    "a ",
    " a",
    "a\t",
    "a\r",
    "a\u{0}",
    "a\u{a0}",
    "A",
    " ",
    "  ",
    "a b",
    "a  b",
    "1",
    "01",
    "1.0",
    "\u{e9}",
    "e\u{301}",
    `a\n`,
    `a\\n`,
    `a\"`,
    `a\",user=\"1`,
    "a".repeat(5000) + "1",
    "a".repeat(5000) + "2",
  ]
  for i, first in values {
    for second in values[..i] { expect_kept_apart(first, second) }
  }
}

fn escaped(value: Str) -> Text {
  value.replace(`\`, `\\`).replace(`"`, `\"`).replace("\n", `\n`)
}

test "one more character makes another label value" (value: Text, extra: Char) {
  if value.is_empty() { return }  // That's the same as no label.
  expect_kept_apart(escaped(value), escaped("{value}{extra}"))
  expect_kept_apart(escaped(value), escaped("{extra}{value}"))
}
