// Acts on what the explanation says of a withheld family, as its reader would, and checks that it
// was so.

import random
import /reducer { reduce }
import /src/policy { FamilyPolicy, Policy }
import ./cases { Family, draw_case }
import ./model { own_policy }
import ./pages { why_withheld }

// Why the family is withheld when it has this policy of its own, or nothing if it isn't.
fn cause_under(family: Family, take policy: Policy, own: FamilyPolicy) -> Text {
  policy.families[family.name] = own
  why_withheld(reduce((family.headers + family.lines).join("\n"), policy)) else ""
}

test "a cause goes away when what it blames is changed, and not otherwise" (seed: u64) {
  var rng = random.new(seed)
  for _ in 0..10 {
    case = draw_case(edit rng)
    for family in case.families {
      own = own_policy(family, case.policy)
      given = cause_under(family, case.policy, own)
      with_room = cause_under(family, case.policy, FamilyPolicy { ..own, allowance: 1_000_000 })
      under_max = cause_under(family, case.policy, FamilyPolicy { ..own, rule: :max })

      if given.contains("only fits") or given.contains("still make") { expect with_room == "" }
      if given.contains("rule") { expect not under_max.contains("rule") }
      if given.contains("its rule is sum") { expect own.rule == :sum }
      if given.contains("it's a counter") { expect family.kind == :counter and under_max == given }
      if given.contains("unwanted") {
        expect with_room == given and under_max == given
        all_wanted = Policy { ..case.policy, unwanted: [] }
        expect not cause_under(family, all_wanted, FamilyPolicy { ..own, unwanted: [] })
          .contains("unwanted")
      }
    }
  }
}
