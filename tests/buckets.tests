// Buckets are only added where their boundaries match, whatever type their family has.

import random { Rng }
import /reducer { reduce }
import /src/policy { FamilyPolicy, Policy }
import /src/syntax
import ./pages { combined, label, page_of }

test "every line of a histogram counts toward its allowance" {
  var lines: List<Text> = ["# TYPE wait histogram"]
  for user in ["a", "b"] {
    lines.push("wait_count\{user='{user}'} 3")
    lines.push("wait_sum\{user='{user}'} 0.7")
    lines.push("wait_bucket\{le='+Inf',user='{user}'} 3")
    lines.push("wait_bucket\{le='0.5',user='{user}'} 2")
  }

  page = page_of(lines.map(line => line[..]))
  expect reduce(page, Policy { allowance: 4, removable: ["*"] }).page == page_of([
    `# TYPE wait histogram`,
    `wait_bucket{le='0.5'} 4`,
    `wait_bucket{le='+Inf'} 6`,
    `wait_sum 1.4`,
    `wait_count 6`,
  ])
  expect reduce(page, Policy { allowance: 3, removable: ["*"] }).families[0].outcome
    == :withheld(:too_many_series(4))
}

test "histograms with different boundaries are withheld" {
  lines: List<Str> = [
    `# TYPE m histogram`,
    `m_bucket{u='a',le='1'} 2`,
    `m_bucket{u='b',le='1'} 3`,
    `m_bucket{u='b',le='2'} 5`,
  ]
  (max_search_steps, cause): (u32, Text) = each(
    (9, "it only fits if series with different buckets or quantiles are combined"),
    (0, "no labels to remove were found within max_search_steps"),
  )
  reduction = reduce(page_of(lines), Policy { allowance: 2, removable: ["u"], max_search_steps })
  expect reduction.page == "" and reduction.explanation.ends_with("withheld, because {cause}\n")
}

test "with mixed boundaries, each is counted once, whichever user comes first" {
  a: List<Str> = [`h_bucket{user='a',le='1'} 1`, `h_bucket{user='a',le='+Inf'} 1`]
  b: List<Str> = [
    `h_bucket{user='b',le='2'} 1`,
    `h_bucket{user='b',le='3'} 1`,
    `h_bucket{user='b',le='+Inf'} 1`,
  ]
  page = "# TYPE h histogram\n" + page_of(each(a + b, b + a))
  allowance = each(1..=5)
  reduction = reduce(page, Policy { allowance, removable: ["user"] })
  outcome = reduction.families[0].outcome
  if allowance <= 3 {
    expect outcome == :withheld(:too_many_series(4))
    expect reduction.explanation.ends_with("may not be removed still make 4 series\n")
  } else if allowance == 4 {
    expect outcome == :withheld(:bounds_differ(:to_fit))
    expect reduction.explanation.contains("because it only fits if series with different buckets")
  } else {
    expect outcome == :unchanged
  }
}

test "buckets with different boundaries aren't added, even if no TYPE line says histogram" {
  header = each("", "# TYPE m_bucket untyped\n", "# TYPE m_bucket counter\n")
  page = header + page_of([
    `m_bucket{pod='a',le='0.1'} 90`,
    `m_bucket{pod='a',le='+Inf'} 100`,
    `m_bucket{pod='b',le='0.5'} 5`,
    `m_bucket{pod='b',le='+Inf'} 10`,
  ])
  families = Map.of_pairs<Text, FamilyPolicy>([("m_bucket", FamilyPolicy { rule: :sum })])
  reduction = reduce(page, Policy { allowance: 3, removable: ["pod"], families })
  expect reduction.page == ""
  expect reduction.families[0].outcome == :withheld(:bounds_differ(:to_fit))
}

// Whether two histograms, or two summaries, with one boundary each are combined.
fn are_combined(kind: Str, first: Str, second: Str) -> Bool {
  (name, label) = if kind == "histogram" { ("m_bucket", "le") } else { ("m", "quantile") }
  line = combined(
    kind,
    :max,
    "{name}\{u='a',{label}='{first}'} 0",
    "{name}\{u='b',{label}='{second}'} 7",
  )
  if line == "{name}\{{label}=\"{first}\"} 7" { return true }

  expect line == "the labels that may not be removed still make 2 series"
  false
}

test "boundaries that are close but not equal don't match" {
  (first, second) = each(
    ("1", "1.0000000001"),
    ("1", "1.0000000000000002"),
    ("0.3", "0.30000000000000004"),
    ("16777216", "16777217"),
    ("0", "5e-324"),
    ("1", "-1"),
    ("1.7976931348623157e308", "+Inf"),
    ("-Inf", "+Inf"),
  )
  expect not are_combined(each("histogram", "summary"), first, second)
}

test "one boundary matches itself in any spelling" {
  (first, second) = each(("1", "1.0"), ("0.005", "5e-3"), ("-0", "0"), ("+Inf", "infinity"))
  expect are_combined(each("histogram", "summary"), first, second)
}

test "boundaries that differ in any one bit don't match" (bits: u64) {
  first = F64.from_bits(bits)
  for bit in 0..64 {
    second = F64.from_bits(bits ^ (u64(1) << bit))
    if first.is_nan() or second.is_nan() { continue }
    expect are_combined("histogram", "{first}", "{second}") == (first == second)
  }
}

// The rest publishes known observations as buckets, and checks that the reduced buckets still count
// them. This doesn't depend on the model's idea of which lines are buckets.

data Pod { zone: Int, bounds: List<Int>, observations: List<Int> }

fn draw_pod(edit rng: Rng) -> Pod {
  zone = rng.below(3)
  bounds: List<Int> = [1 + if rng.chance(0.2) { rng.below(3) } else { zone }, 5, 9]
  Pod { zone, bounds, observations: List.filled_by(20, _ => rng.below(10)) }
}

fn Pod.count_up_to(self, bound: Int) -> Int { @observations.count(each => each <= bound) }

test "a reduced bucket counts every observation up to its boundary, under any type" (seed: u64) {
  var rng = random.new(seed)
  pods = List.filled_by(2 + rng.below(5), _ => draw_pod(edit rng))
  families = Map.of_pairs<Text, FamilyPolicy>([("m_bucket", FamilyPolicy { rule: :sum })])
  policy = Policy { allowance: 3 + rng.below(pods.size * 3 - 3), removable: ["*"], families }

  var lines = ""
  for id, pod in pods {
    for bound in pod.bounds {
      labels = "pod=\"{id}\",zone=\"{pod.zone}\",le=\"{bound}\""
      lines.add("m_bucket\{{labels}} {pod.count_up_to(bound)}\n")
    }
  }

  // However it's published, it's reduced or withheld just as a declared histogram is.
  declared = reduce("# TYPE m histogram\n" + lines, policy).families[0]
  for kind in ["", "untyped", "counter", "gauge"] {
    header = if kind == "" { "" } else { "# TYPE m_bucket {kind}\n" }
    reduction = reduce(header + lines, policy)
    for line in reduction.page.lines() {
      :sample(sample) = syntax.parse_line(line) else continue
      bound = label(sample, "le")?.to_int() else panic("a bucket lost its boundary")
      sources = pods.filter(pod => pod.zone == (label(sample, "zone")?.to_int() else pod.zone))
      expect "{sample.value}" == "{sources.sum(pod => pod.count_up_to(bound))}"
    }

    expect reduction.families[0].outcome == declared.outcome
  }
}
