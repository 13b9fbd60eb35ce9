// How counters and histograms go on from one page to the next, as series come, go and restart.

import /src/policy { Policy }
import ./collector { Collector, after_a_user_left, without_user }
import ./pages { counter, histogram, page_of, plain }

test "a counter rises while its users come, go and restart" {
  var collector = after_a_user_left()
  expect collector.explained
    == "c (2 series, allowance 1): reduced to 1 by removing user; carried 7"
  expect collector.scrape(counter("a 6, d 1")) == "c 14"
  expect collector.scrape(counter("a 2, d 1")) == "c 16" and collector.carried() == "13"
  expect collector.scrape(counter("b 9")) == "c 25" and collector.carried() == "16"

  _ = collector.scrape("up 1\n")
  expect collector.scrape("# TYPE c counter\nc\{user=\"b\"} 9\n") == "c\{user='b'} 9"
  expect collector.explained == "" and collector.carried() == "0"
}

test "lines go on from those that were written with more labels" {
  var collector = Collector { policy: Policy { allowance: 2, removable: ["user", "code"] } }
  _ = collector.scrape(counter("a/200 1, b/500 2"))
  expect collector.reports[0].outcome == :unchanged
  expect collector.scrape(counter("a/200 3, d/200 4, e/500 5"))
    == "c\{code='200'} 7; c\{code='500'} 7"
  expect collector.carried() == "2"

  if each(true, false) {
    expect collector.scrape(counter("a/200 3, f/404 1, g/503 1")) == "c 16"
    expect collector.explained
      == "c (3 series, allowance 2): reduced to 1 by removing user, code; carried 11"
  } else {
    expect collector.scrape(counter("a/200 3")) == "c\{code='200'} 7" and collector.carried() == "4"

    // The line for code 500 was forgotten.
    expect collector.values(counter("a/200 3, e/500 6")) == "7 6"
  }
}

fn restarted_page() -> Text { histogram("a", "3 3 1.5 3") + histogram("b", "3 3 -1 3") }

fn after_a_histogram_restarted() -> Collector {
  var collector = Collector { policy: Policy { allowance: 4, removable: ["user"] } }
  expect collector.values(histogram("a", "1 10 30.5 10") + histogram("b", "2 2 0.25 2"))
    == "3 12 30.75 12"
  expect collector.values(restarted_page()) == "7 16 31 16" and collector.carried() == "10"
  collector
}

test "a histogram's lines restart together, and new boundaries start from nothing" {
  var collector = after_a_histogram_restarted()
  expect collector.scrape(histogram("a", "4 4 2 4", bound: "2"))
    == "h_bucket\{le='2'} 4; h_bucket\{le='+Inf'} 4; h_sum 2; h_count 4"
  expect collector.explained == "h (4 series, allowance 4): reduced to 4 by removing user"
}

test "mixed boundaries are withheld with the history kept, or start afresh if they fit" {
  var collector = after_a_histogram_restarted()
  mixed = histogram("a", "4 4 2 4", bound: "2") + histogram("b", "3 3 -1 3")
  if each(true, false) {
    expect collector.scrape(mixed) == ""
      and collector.reports[0].outcome == :withheld(:too_many_series(5))
    collector.policy.allowance = 5
    expect collector.scrape(mixed) == ""
      and collector.reports[0].outcome == :withheld(:bounds_differ(:to_fit))
    expect collector.values(restarted_page()) == "7 16 31 16"
  } else {
    collector.policy.allowance = 8
    expect collector.values(mixed) == "4 4 2 4 3 3 -1 3"
    expect collector.explained == "h (8 series, allowance 8): unchanged; started afresh"
  }
}

test "a gauge or an untyped family carries nothing" {
  kind = each("gauge", "untyped")
  var collector = Collector {}
  collector.set_rule("g", :sum)
  expect collector.scrape(plain(kind, "g", "a 5, b 7")) == "g 12"
  expect collector.scrape(plain(kind, "g", "a 6")) == "g 6" and collector.carried() == "0"
}

test "what's carried is exact, and is dropped by NaN or an infinity" {
  var collector = Collector {}
  _ = collector.scrape(counter("a 9007199254740993, b 0.1"))
  expect collector.scrape(counter("b 0.3")) == "c 9007199254740993.3"
  expect collector.carried() == "9007199254740993"

  odd = each("NaN", "+Inf", "-Inf")
  expect collector.scrape(counter("b {odd}")) == "c {odd}" and collector.carried() == "0"
  expect collector.scrape(counter("b 4")) == "c 4" and collector.carried() == "0"
}

test "a line that carries too much for a float starts afresh" {
  var collector = Collector {}
  _ = collector.scrape(counter("a 1e308, b 1"))
  expect collector.scrape(counter("d 1e308, b 1")) == "c 1{"0".repeat(307)}1"
  expect collector.explained
    == "c (2 series, allowance 1): reduced to 1 by removing user; started afresh"
}

test "what's carried comes before the mark for steps, and may be negative" {
  var collector = Collector {}
  collector.policy.max_search_steps = 0
  _ = collector.scrape(counter("a 5, b -0.50"))
  expect collector.scrape(counter("a 5")) == "c 4.5"
  expect collector.explained
    == "c (1 series, allowance 1): reduced to 1 by removing user; carried -0.5; the search ran out of steps"
}

test "a combined line's timestamp comes from this page alone, so it can stand still or go back" {
  var collector = Collector {}
  (a, b) = ("# TYPE c counter\nc\{user=\"a\"}", "c\{user=\"b\"} 7 9000\n")
  expect collector.scrape("{a} 5 1000\n{b}") == "c 12 9000"
  expect collector.scrape("{a} 6 2000\n{b}") == "c 13 9000"
  expect collector.scrape("{a} 8 3000\n") == "c 15 3000" and collector.carried() == "7"
}

test "a counter's quantile is the page's own, while its other lines keep rising" {
  var collector = without_user()
  _ = collector.scrape(counter("a 5") + page_of([`c{user='a',quantile='0.5'} 9`]))
  expect collector.scrape(counter("a 1") + page_of([`c{user='a',quantile='0.5'} 2`]))
    == `c 6; c{quantile='0.5'} 2`
}
