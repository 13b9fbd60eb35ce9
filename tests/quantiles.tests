// Publishes the quantiles of known observations, and checks that the reduced ones make sense of
// them. This doesn't depend on the model's idea of which lines are quantiles.

import random { Rng }
import /reducer { reduce }
import /src/policy { FamilyPolicy, Policy, Rule }
import /src/syntax
import ./pages { label }

// Each pod has 100 observations, in rising order.
data Pod { zone: Int, percents: List<Int>, observations: List<Int> }

fn draw_pod(edit rng: Rng) -> Pod {
  zone = rng.below(3)
  percents: List<Int> = [50, 90 + if rng.chance(0.2) { rng.below(3) } else { zone }]
  slowest = 1 + rng.below(1000)
  Pod { zone, percents, observations: List.filled_by(100, _ => 1 + rng.below(slowest)).sorted() }
}

test "a reduced quantile is the least or greatest of its pods', under any type" (seed: u64) {
  var rng = random.new(seed)
  pods = List.filled_by(2 + rng.below(5), _ => draw_pod(edit rng))
  allowance = 2 + rng.below(pods.size * 2 - 2)

  var lines = ""
  for id, pod in pods {
    for percent in pod.percents {
      labels = "pod=\"{id}\",zone=\"{pod.zone}\",quantile=\"0.{percent}\""
      lines.add("m\{{labels}} {pod.observations[percent]}\n")
    }
  }

  for rule in Rule.all {
    families = Map.of_pairs<Text, FamilyPolicy>([("m", FamilyPolicy { rule })])
    policy = Policy { allowance, removable: ["*"], families }
    declared = reduce("# TYPE m summary\n" + lines, policy).families[0]
    for kind in ["", "untyped", "counter", "gauge"] {
      header = if kind == "" { "" } else { "# TYPE m {kind}\n" }
      reduction = reduce(header + lines, policy)
      for line in reduction.page.lines() {
        :sample(sample) = syntax.parse_line(line) else continue
        percent = label(sample, "quantile")?.trim_prefix("0.").to_int()
          else panic("a line lost its quantile")
        zone = label(sample, "zone")?.to_int()
        sources = pods.filter(pod => pod.zone == (zone else pod.zone))
        values = sources.map(pod => pod.observations[percent])
        expect "{sample.value}".to_int() == if rule == :min { values.min() } else { values.max() }
      }

      // Unless it would be added, it's reduced or withheld just as a declared summary is.
      is_added = kind == "counter" or rule == :sum
      expect reduction.families[0].outcome
        == if is_added { :withheld(:summed_quantiles) } else { declared.outcome }
    }
  }
}
