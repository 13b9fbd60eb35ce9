// Downloads that break off, which mustn't get into a history.

import /reducer { PageProblem, reduce, reduce_with_history }
import ./collector { Collector }

const whole_page = "# TYPE c counter\nc\{user=\"a\"} 5000\nc\{user=\"b\"} 7000\n"

fn just_a(value: Int) -> Text { "# TYPE c counter\nc\{user=\"a\"} {value}\n" }

test "a page that's cut inside its last value is refused, but only with a history" {
  var collector = Collector {}
  cut = whole_page.trim_suffix("00\n")
  expect collector.scrape(whole_page) == "c 12000"
  expect collector.scrape(cut) fails :bad_page(PageProblem { line_number: 3, .. })
  expect collector.scrape(whole_page) == "c 12000" and collector.reports[0].carried == "0"

  expect reduce(cut, collector.policy).page == "# TYPE c counter\nc 5070\n"
}

test "a page of no bytes is refused, even with an empty history" {
  var collector = Collector {}
  expect collector.scrape("") fails :bad_page(PageProblem { line_number: 1, .. })

  expect collector.scrape(whole_page) == "c 12000"
  expect collector.scrape(just_a(5001)) == "c 12001"
  expect collector.scrape("") fails :bad_page(PageProblem { line_number: 1, .. })
  expect collector.scrape(just_a(5002)) == "c 12002" and collector.reports[0].carried == "7000"
}

test "an earlier line that's unreadable is reported ahead of the cut, even one inside a character" {
  page = "up 1\n<html>\nc\{user=\"é\"} 5"
  size = each(page.size, page.size - 5)
  expect reduce_with_history(page.bytes[..size], Collector {}.policy, []) fails :bad_page(
    PageProblem { line_number: 2, message: "expected a metric name" }
  )
}

test "a cut between two lines isn't noticed, and a page of just a newline forgets every family" {
  var collector = Collector {}
  expect collector.scrape(whole_page) == "c 12000"
  expect collector.scrape(just_a(5000)) == "c 12000" and collector.reports[0].carried == "7000"
  expect collector.scrape(whole_page) == "c 19000" and collector.reports[0].carried == "7000"

  expect collector.scrape("\n") == "" and collector.reports.is_empty()
  expect collector.scrape(just_a(5000)) == `c{user='a'} 5000`
  expect collector.reports[0].outcome == :unchanged and collector.explained == ""
}

test "a last line with a mistake of its own is refused for that, and not for the cut" {
  (last_line, message): (Text, Text) = each(
    (`c{user="b"} 70`, "the page doesn't end with a newline, so it may be cut short"),
    (`c{user="b`, "expected = and a quoted value after the label name"),
  )
  var collector = Collector {}
  expect collector.scrape(just_a(5000) + last_line) fails :bad_page(PageProblem {
    line_number: 3,
    message,
  })
}
