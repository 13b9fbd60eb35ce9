fn with_family(name: Text, family: FamilyPolicy) -> Policy {
  Policy { allowance: 10, families: Map.of_pairs([(name, family)]) }
}

test "a family's own allowance comes first" {
  expect with_family("a", FamilyPolicy { allowance: 0 }).allowance_for("a") == 0
  expect with_family("a", FamilyPolicy { allowance: 0 }).allowance_for("b") == 10
  expect with_family("a", FamilyPolicy {}).allowance_for("a") == 10
}

test "a policy that can't mean what it says is refused" {
  expect Policy { allowance: 0, removable: ["user", "*"], protected: ["job"] }.check() succeeds
  expect Policy { allowance: -1 }.check() fails :negative_allowance(-1)
  expect Policy { allowance: 1, removable: ["user*"] }.check() fails :bad_label("user*")
  expect Policy { allowance: 1, protected: ["*"] }.check() fails :bad_label("*")
  expect with_family("a b", FamilyPolicy {}).check() fails :bad_family("a b")
  expect with_family("a", FamilyPolicy { allowance: -2 }).check() fails :negative_allowance(-2)
  expect with_family("a", FamilyPolicy { protected: ["job "] }).check() fails :bad_label("job ")
}

test "a name that could never match is refused in any list, wherever it stands" {
  bad: Text = each("user ", "", "1st", "a:b", "**")
  names: List<Text> = each([bad], [bad, "job"], ["job", bad])
  policy = each(
    Policy { allowance: 1, removable: names },
    Policy { allowance: 1, protected: names },
    Policy { allowance: 1, unwanted: names },
    with_family("c", FamilyPolicy { removable: names }),
    with_family("c", FamilyPolicy { protected: names }),
    with_family("c", FamilyPolicy { unwanted: names }),
  )
  expect policy.check() fails :bad_label(bad)
}
