import ./page
import ./policy { FamilyPolicy }

const sample_page = `m{job="a",path="/",pod="1",user="1",le="1"} 1`
  + "\n"
  + `m{job="a",path="/",pod="2",user="2",quantile="1"} 1`
  + "\n"
  + `m{job="a",path="/x",pod="2",user="3"} 1`

fn order(policy: Policy) -> Text {
  removable_labels(page.parse(sample_page)[0].metrics, "m", policy).join(" ")
}

test "only listed labels that the family has are candidates, in the policy's order" {
  expect order(Policy { allowance: 1 }) == ""
  expect order(Policy { allowance: 1, removable: ["pod", "host", "job", "pod"] }) == "pod job"
}

test "a star stands for the other labels, starting with the one that has the most values" {
  expect order(Policy { allowance: 1, removable: ["*"] }) == "user path pod job"
  expect order(Policy { allowance: 1, removable: ["job", "*", "user"] }) == "job path pod user"
}

test "protection wins over permission" {
  policy = Policy { allowance: 1, removable: ["job", "le", "quantile", "pod"], protected: ["job"] }
  expect order(policy) == "pod"
}

test "a family's own lists add to the policy's" {
  own = FamilyPolicy { removable: ["user", "job"], protected: ["path"] }
  general = Policy { allowance: 1, removable: ["path", "pod"], protected: ["job"] }
  expect order(Policy { ..general, families: Map.of_pairs([("m", own)]) }) == "user pod"
  expect order(Policy { ..general, families: Map.of_pairs([("other", own)]) }) == "path pod"
}

fn order_with(removable: List<Text>, own: List<Text>) -> Text {
  families = Map.of_pairs<Text, FamilyPolicy>([("m", FamilyPolicy { removable: own })])
  order(Policy { allowance: 1, removable, families })
}

test "the labels that the policy names ahead of its star go just before a family's star" {
  expect order_with(["pod", "job"], own: ["*"]) == "pod job user path"
  expect order_with(["job"], own: ["pod", "*", "user"]) == "pod job path user"
  expect order_with(["job", "pod"], own: ["*", "job"]) == "pod user path job"
  expect order_with(["job", "*", "user"], own: ["*", "path"]) == "job pod path user"
  expect order_with(["job", "*", "job", "pod", "*"], own: ["*", "user", "*"]) == "job path user pod"
}
