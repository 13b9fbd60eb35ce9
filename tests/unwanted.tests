// Labels that go from the first page on, whether or not their family fits.

import /reducer { reduce, reduce_with_history }
import /src/policy { FamilyPolicy, Policy }

test "a star or a name that no label could have can't be unwanted" {
  bad: Text = each("*", "user id")
  policy = each(
    Policy { allowance: 10, unwanted: [bad] },
    Policy { allowance: 10, families: Map.of_pairs([("c", FamilyPolicy { unwanted: [bad] })]) },
  )
  expect reduce("up 1", policy) fails :bad_policy("\"{bad}\" isn't a label name")
  expect reduce_with_history("up 1", policy, []) fails :bad_policy(_)
}
