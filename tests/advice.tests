// Acts on what the explanation says of a withheld family, as its reader would, and checks that it
// was so.

import random
import /reducer { reduce }
import /src/policy { FamilyPolicy, Policy }
import ./cases { Family, draw_case }
import ./model { own_policy }

// Returns the words after "because" when the family has this policy of its own, or else nothing.
fn cause(family: Family, take policy: Policy, own: FamilyPolicy) -> Text {
  policy.families[family.name] = own
  explanation = reduce((family.headers + family.lines).join("\n"), policy).explanation
  explanation.cut_text("withheld, because ").1?.trim() else ""
}

test "a cause goes away when what it blames is changed, and not otherwise" (seed: u64) {
  var rng = random.new(seed)
  for _ in 0..10 {
    case = draw_case(edit rng)
    for family in case.families {
      own = own_policy(family, case.policy)
      given = cause(family, case.policy, own)
      with_room = cause(family, case.policy, FamilyPolicy { ..own, allowance: 1_000_000 })
      under_max = cause(family, case.policy, FamilyPolicy { ..own, rule: :max })

      if given.contains("only fits") or given.contains("still make") { expect with_room == "" }
      if given.contains("rule") { expect not under_max.contains("rule") }
      if given.contains("its rule is sum") { expect own.rule == :sum }
      if given.contains("it's a counter") { expect family.kind == :counter and under_max == given }
      if given.contains("unwanted") {
        expect with_room == given and under_max == given
        all_wanted = Policy { ..case.policy, unwanted: [] }
        expect not cause(family, all_wanted, FamilyPolicy { ..own, unwanted: [] })
          .contains("unwanted")
      }
    }
  }
}
