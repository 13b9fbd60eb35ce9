// The bytes that a collector stores: empty, damaged, old, and after many pages.

import codec
import random
import /reducer { reduce, reduce_with_history }
import /src/policy { Policy }
import ./cases { draw_case }
import ./collector { Collector }
import ./pages { counter, page_of }

test "an empty history gives the answer of the call that has none" (seed: u64) {
  var rng = random.new(seed)
  case = draw_case(edit rng)
  policy = Policy { ..case.policy, max_search_steps: u32(rng.below(8)) }
  expect reduce_with_history(case.page, policy, []).reduction == reduce(case.page, policy)
}

test "a damaged history has its own error, and a bad page or policy has the usual one" {
  var collector = Collector {}
  _ = collector.scrape(counter("a 5, b 7"))
  Collector { policy, history, .. } = collector

  expect reduce_with_history("up 1\n", policy, history[..history.size - 1]) fails :bad_history
  expect reduce_with_history("<html>", policy, history) fails :bad_page(_)
  expect reduce_with_history("up 1", Policy { allowance: -1 }, history) fails :bad_policy(_)
}

// This was stored before policies had unwanted labels. Its counter had lost `user`, and had the
// values 1 and 2 for users a and b in pod p, and 4 for user d in pod q.
const stored_earlier =
  "gUYhYkFjhVA7D5FznXjK8eTAj0JhRHVzZXJmogLfMJSRQ3BvZEFwRHVzZXJBYaECbEqUkYLmPSh/wJSRAMEbUYIs"
    + "L4RtAEExogLfMJSRQ3BvZEFwRHVzZXJBYqECbEqUkYLmPSh/wJSRAMEbUYIsL4RtAEEyogLfMJSRQ3BvZEFxRHVz"
    + "ZXJBZKECbEqUkYLmPSh/wJSRAMEbUYIsL4RtAEE0ZKEC3zCUkUNwb2RBcKECbEqUkYLmPSh/wJSRAMEbUYIsL4Rt"
    + "AEEzoQLfMJSRQ3BvZEFxoQJsSpSRguY9KH/AlJEAwRtRgiwvhG0AQTQAqTdndw=="

test "a history that an earlier version stored can still be used" {
  unwanted: List<Text> = each(["pod"], ["pod", "user", "pod", "zone"])
  var collector = Collector {
    policy: Policy { allowance: 2, removable: ["user"], unwanted },
    history: codec.from_base64(stored_earlier) else panic("it's base64"),
  }

  expect collector.scrape(page_of([`# TYPE c counter`, `c{user='a',pod='p'} 3`])) == "c 9"
  expect collector.explained
    == "c (1 series, allowance 2): reduced to 1 by removing user, pod; carried 6"
}

test "the history doesn't grow with series that have left" {
  var collector = Collector {}, sizes = Set<Int>()
  for user in 1000..1400 {
    _ = collector.scrape(counter("{user} 1, kept 1000") + "# TYPE f{user} counter\nf{user} 1\n")
    sizes.add(collector.history.size)
  }

  expect sizes.size == 1 and collector.carried() == "399"
}
