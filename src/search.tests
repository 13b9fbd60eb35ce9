import ./page

// Each row is a histogram with one bucket: a character for each of the labels a, b and c, and then
// its boundary. The candidates are a, b and c, in that order.
pub fn buckets_page(rows: Str) -> Text {
  var text = "# TYPE m histogram\n"
  for row in rows.words() {
    text.add("m_bucket\{a=\"{row[0]}\",b=\"{row[1]}\",c=\"{row[2]}\",le=\"{row[3]}\"} 1\n")
  }

  text
}

pub fn chosen(rows: Str, allowance: Int, max_steps: Int = 100) -> Text {
  text = buckets_page(rows)
  families = page.parse(text) catch _ { panic("the test's page can't be read") }
  choice = choose(families[0].metrics, ["a", "b", "c"], allowance, max_steps) catch obstacle {
    return match obstacle {
      :too_many_series(fewest) => "at least {fewest}"
      :bounds_differ => "bounds differ"
      :out_of_steps => "gave up"
    }
  }

  choice.removed.join(" ") + if choice.ran_out_of_steps { ", out of steps" } else { "" }
}

pub const cube = "0001 0011 0101 0111 1001 1011 1101 1111"

test "labels go in order until the family fits" {
  expect chosen(cube, 8) == ""
  expect chosen(cube, 7) == "a"
  expect chosen(cube, 4) == "a"
  expect chosen(cube, 3) == "a b"
  expect chosen(cube, 1) == "a b c"
  expect chosen(cube, 0) == "at least 1"
}

test "an earlier label stays if the family fits with it" {
  expect chosen("0001 0101 1201 1301", 2) == "b"
}

test "a label that keeps different histograms apart stays" {
  // Removing a does no harm by itself, but then b couldn't go.
  expect chosen("0001 0101 1202 1302", 2) == "b"

  // Keeping c would need a to go, so the search has to come back and remove c.
  expect chosen("0001 0011 1002 1012", 2) == "c"
  expect chosen("0001 0011 1002 1012", 1) == "at least 2"
  expect chosen("0001 0012 1002 1011", 3) == "bounds differ"
}

test "when the steps run out, the undecided labels go if they can" {
  expect chosen(cube, 4, max_steps: 0) == "a b c, out of steps"
  expect chosen(cube, 4, max_steps: 1) == "a b, out of steps"
  expect chosen(cube, 4, max_steps: 2) == "a, out of steps"
  expect chosen(cube, 4, max_steps: 3) == "a"
  expect chosen("0001 0011 1002 1012", 2, max_steps: 1) == "gave up"
}
