// Publishes known observations as buckets, and checks that the reduced buckets still count them.
// This doesn't depend on the model's idea of which lines are buckets.

import random { Rng }
import /reducer { reduce }
import /src/policy { FamilyPolicy, Policy }
import /src/syntax
import ./pages { label }

data Pod { zone: Int, bounds: List<Int>, observations: List<Int> }

fn draw_pod(edit rng: Rng) -> Pod {
  zone = rng.below(3)
  bounds: List<Int> = [1 + if rng.chance(0.2) { rng.below(3) } else { zone }, 5, 9]
  Pod { zone, bounds, observations: List.filled_by(20, _ => rng.below(10)) }
}

fn Pod.count_up_to(self, bound: Int) -> Int { @observations.count(each => each <= bound) }

test "a reduced bucket counts every observation up to its boundary, under any type" (seed: u64) {
  var rng = random.new(seed)
  pods = List.filled_by(2 + rng.below(5), _ => draw_pod(edit rng))
  families = Map.of_pairs<Text, FamilyPolicy>([("m_bucket", FamilyPolicy { rule: :sum })])
  policy = Policy { allowance: 3 + rng.below(pods.size * 3 - 3), removable: ["*"], families }

  var lines = ""
  for id, pod in pods {
    for bound in pod.bounds {
      labels = "pod=\"{id}\",zone=\"{pod.zone}\",le=\"{bound}\""
      lines.add("m_bucket\{{labels}} {pod.count_up_to(bound)}\n")
    }
  }

  // However it's published, it's reduced or withheld just as a declared histogram is.
  declared = reduce("# TYPE m histogram\n" + lines, policy).families[0]
  for kind in ["", "untyped", "counter", "gauge"] {
    header = if kind == "" { "" } else { "# TYPE m_bucket {kind}\n" }
    reduction = reduce(header + lines, policy)
    for line in reduction.page.lines() {
      :sample(sample) = syntax.parse_line(line) else continue
      bound = label(sample, "le")?.to_int() else panic("a bucket lost its boundary")
      sources = pods.filter(pod => pod.zone == (label(sample, "zone")?.to_int() else pod.zone))
      expect "{sample.value}" == "{sources.sum(pod => pod.count_up_to(bound))}"
    }

    expect reduction.families[0].outcome == declared.outcome
  }
}
