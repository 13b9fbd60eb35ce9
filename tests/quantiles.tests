// Quantiles are never added, and are only combined where they match, under min or max.

import random { Rng }
import /reducer { reduce }
import /src/policy { FamilyPolicy, Policy, Rule }
import /src/syntax
import ./pages { combined, label, page_of, without_u }

test "a summary needs a rule, and its quantiles are never added" {
  (first, second) = (`m{u='a',quantile='0.9'} 2`, `m{u='b',quantile='0.9'} 5`)
  expect combined("summary", :max, first, second) == `m{quantile="0.9"} 5`
  expect combined("summary", :sum, first, second) == "its rule is sum, and quantiles can't be added"
  expect combined("summary", :sum, `m_count{u='a'} 2`, `m_count{u='b'} 5`) == "m_count 7"
  expect combined("summary", none, `m_count{u='a'} 2`, `m_count{u='b'} 5`)
    == "no rule is declared for combining its readings"
}

test "a counter's quantiles aren't blamed on its rule" {
  (first, second) = (`m{u='a',quantile='0.9'} 1`, `m{u='b',quantile='0.9'} 2`)
  rule: Rule? = each(none, :sum, :min, :max)
  expect combined("counter", rule, first, second) == "it's a counter, and quantiles can't be added"
  expect combined("gauge", :sum, first, second) == "its rule is sum, and quantiles can't be added"
}

test "quantiles aren't added, even if no TYPE line says summary" {
  (a, b) = (`m{u='a',quantile='0.9'} 1`, `m{u='b',quantile='0.9'} 2`)
  expect without_u([a, b], 1, :sum) == "its rule is sum, and quantiles can't be added"
  expect without_u([`# TYPE m counter`, a, b], 1, none)
    == "it's a counter, and quantiles can't be added"
  expect without_u([`# TYPE m counter`, a, b], 1, :max)
    == "it's a counter, and quantiles can't be added"
  expect without_u([a, b], 1, :max) == page_of([`m{quantile='0.9'} 2`])
  expect without_u([a, b], 2, :sum) == page_of([a, b])
}

test "a gauge's quantiles are combined only where they match" {
  lines: List<Str> = [
    `# TYPE m gauge`,
    `m{u='a',quantile='0.5'} 8`,
    `m{u='a',quantile='0.9'} 9`,
    `m{u='b',quantile='0.5'} 1`,
  ]
  expect without_u(lines + [`m{u='b',quantile='0.99'} 2`], 3, :max)
    == "it only fits if series with different buckets or quantiles are combined"
  expect without_u(lines + [`m{u='b',quantile='0.90'} 2`], 3, :max)
    == page_of([`# TYPE m gauge`, `m{quantile='0.5'} 8`, `m{quantile='0.9'} 9`])
}

test "quantile is an ordinary label if it isn't a number, or if the line is a bucket" {
  expect without_u([`m{u='a',quantile='high'} 1`, `m{u='b',quantile='high'} 2`], 1, :sum)
    == page_of([`m{quantile='high'} 3`])

  (a, b) = (`m{u='a',le='1',quantile='0.9'} 1`, `m{u='b',le='1.0',quantile='0.9'} 2`)
  expect without_u([a, b], 1, :sum) == page_of([`m{quantile='0.9',le='1'} 3`])
}

// The rest publishes the quantiles of known observations, and checks that the reduced ones make
// sense of them. This doesn't depend on the model's idea of which lines are quantiles.

// Each pod has 100 observations, in rising order.
data Pod { zone: Int, percents: List<Int>, observations: List<Int> }

fn draw_pod(edit rng: Rng) -> Pod {
  zone = rng.below(3)
  percents: List<Int> = [50, 90 + if rng.chance(0.2) { rng.below(3) } else { zone }]
  slowest = 1 + rng.below(1000)
  Pod { zone, percents, observations: List.filled_by(100, _ => 1 + rng.below(slowest)).sorted() }
}

test "a reduced quantile is the least or greatest of its pods', under any type" (seed: u64) {
  var rng = random.new(seed)
  pods = List.filled_by(2 + rng.below(5), _ => draw_pod(edit rng))
  allowance = 2 + rng.below(pods.size * 2 - 2)

  var lines = ""
  for id, pod in pods {
    for percent in pod.percents {
      labels = "pod=\"{id}\",zone=\"{pod.zone}\",quantile=\"0.{percent}\""
      lines.add("m\{{labels}} {pod.observations[percent]}\n")
    }
  }

  for rule in Rule.all {
    families = Map.of_pairs<Text, FamilyPolicy>([("m", FamilyPolicy { rule })])
    policy = Policy { allowance, removable: ["*"], families }
    declared = reduce("# TYPE m summary\n" + lines, policy).families[0]
    for kind in ["", "untyped", "counter", "gauge"] {
      header = if kind == "" { "" } else { "# TYPE m {kind}\n" }
      reduction = reduce(header + lines, policy)
      for line in reduction.page.lines() {
        :sample(sample) = syntax.parse_line(line) else continue
        percent = label(sample, "quantile")?.trim_prefix("0.").to_int()
          else panic("a line lost its quantile")
        zone = label(sample, "zone")?.to_int()
        sources = pods.filter(pod => pod.zone == (zone else pod.zone))
        values = sources.map(pod => pod.observations[percent])
        expect "{sample.value}".to_int() == if rule == :min { values.min() } else { values.max() }
      }

      // Unless it would be added, it's reduced or withheld just as a declared summary is.
      is_added = kind == "counter" or rule == :sum
      expect reduction.families[0].outcome
        == if is_added { :withheld(:summed_quantiles) } else { declared.outcome }
    }
  }
}
