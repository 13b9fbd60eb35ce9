// What the platform team allows: how many series a family may have, and how it may be reduced.

import ./syntax

// How readings other than counters and histograms are combined.
pub type Rule = sum | min | max

// In a list of removable labels, this stands for every label that isn't named.
const any_other_label = "*"

// What's special about one family. Its lists add to the policy's, and its removable labels go
// first, except that those that the policy names ahead of any `*` go just before the family's `*`.
pub data FamilyPolicy {
  allowance: Int? = none,
  removable: List<Text> = [],
  protected: List<Text> = [],
  unwanted: List<Text> = [],
  rule: Rule? = none,
}

// This is enough to try every choice among seven labels.
export const default_max_search_steps = 256

pub data Policy {
  // The most series that a family may have, unless it has an allowance of its own.
  allowance: Int,
  // The labels that may be removed, starting with the one that would be missed least.
  removable: List<Text> = [],
  // The labels that are never removed, even if they're also listed as removable.
  protected: List<Text> = [],
  // The labels that are never written, even by a family that would fit with them.
  unwanted: List<Text> = [],
  // The key is the name on the family's TYPE line.
  families: Map<Text, FamilyPolicy> = Map(),
  // Limits a search for labels to remove. Each step reads the family up to three times. A family
  // with mixed boundaries may take four searches, and any other takes one.
  max_search_steps: u32 = default_max_search_steps,
}

pub type BadPolicy = negative_allowance(Int) | bad_label(Text) | bad_family(Text)

pub BadPolicy is Shown {
  fn text(self) -> Text {
    match self {
      :negative_allowance(allowance) => "the allowance {allowance} is negative"
      :bad_label(name) => "\"{name}\" isn't a label name"
      :bad_family(name) => "\"{name}\" isn't a metric name"
    }
  }
}

// Refuses a name that could never match, since it would leave a label unprotected without a word.
pub fn Policy.check(self) fails BadPolicy {
  claim succeeds == @is_sound()

  check_limits(@allowance, @removable, @protected, @unwanted)
  for name, family in @families {
    if not syntax.is_metric_name(name) { fail :bad_family(name) }
    check_limits(
      family.allowance else @allowance,
      family.removable,
      family.protected,
      family.unwanted,
    )
  }
}

spec fn Policy.is_sound(self) -> Bool {
  are_sound(@allowance, @removable, @protected, @unwanted) and every name, family in @families {
    syntax.is_metric_name(name)
      and are_sound(
        family.allowance else @allowance,
        family.removable,
        family.protected,
        family.unwanted,
      )
  }
}

spec fn are_sound(allowance: Int, removable: [Text], protected: [Text], unwanted: [Text]) -> Bool {
  allowance >= 0
    and (every label in removable { label == "*" or syntax.is_label_name(label) })
    and (every label in protected { syntax.is_label_name(label) })
    and every label in unwanted { syntax.is_label_name(label) }
}

fn check_limits(allowance: Int, removable: [Text], protected: [Text], unwanted: [Text])
    fails BadPolicy {
  claim succeeds == are_sound(allowance, removable, protected, unwanted)

  if allowance < 0 { fail :negative_allowance(allowance) }
  for label in removable {
    if label != any_other_label and not syntax.is_label_name(label) { fail :bad_label(label) }
  }

  for label in protected {
    if not syntax.is_label_name(label) { fail :bad_label(label) }
  }

  for label in unwanted {
    if not syntax.is_label_name(label) { fail :bad_label(label) }
  }
}

pub fn Policy.allowance_for(self, family: Str) -> Int {
  claim result
    == if @families.has(family) and @families[family].allowance is some(own) {
      own
    } else {
      @allowance
    }

  @families.get(family)?.allowance else @allowance
}

pub fn Policy.rule_for(self, family: Str) -> Rule? {
  claim result == if @families.has(family) { @families[family].rule } else { none }

  (try @families.get(family)).rule
}

pub fn Policy.lists_any_unwanted(self, family: Str) -> Bool {
  not @unwanted.is_empty() or (@families.get(family) is some(own) and not own.unwanted.is_empty())
}

pub fn Policy.lists_as_unwanted(self, family: Str, label: Str) -> Bool {
  claim result == @is_unwanted(family, label)

  @unwanted.has(label) or (@families.get(family) is some(own) and own.unwanted.has(label))
}

pub fn Policy.may_remove(self, family: Str, label: Str) -> Bool {
  claim result == @permits_removing(family, label)

  @removal_rank(family, label) is not none
    or (@lists_as_unwanted(family, label) and not @protects(family, label))
}

// A position in a family's own list, and then one in the policy's. The lowest goes first.
pub type Rank = (Size, Size)

// Where a label comes in the order of removal, or none if it may not be chosen for this family.
pub fn Policy.removal_rank(self, family: Str, label: Str) -> Rank? {
  claim (result is not none) == @is_removable(family, label)

  if @protects(family, label) { return none }
  own: [Text] = if @families.get(family) is some(entry) { entry.removable } else { [] }
  if own.find_where(entry => entry == label) is some(at) { return (at, 0) }

  named_at = @removable.find_where(entry => entry == label)
  star = @removable.find(any_other_label)
  own_star = own.find(any_other_label) else return (own.size, try (named_at else star))

  // The family's `*` stands for the policy's list as far as its `*`. The rest of it goes last.
  others_at = star else @removable.size
  at = named_at else others_at
  (if at <= others_at { own_star } else { own.size }, at)
}

// `le` and `quantile` are always protected. A histogram without its TYPE line has `le` as an
// ordinary label, and adding its buckets to each other would count observations many times over.
pub fn Policy.protects(self, family: Str, label: Str) -> Bool {
  label == "le"
    or label == "quantile"
    or @protected.has(label)
    or (@families.get(family) is some(own) and own.protected.has(label))
}

// The next five say what a policy means, for claims about the code that applies it.

pub spec fn Policy.is_protected(self, family: Str, label: Str) -> Bool {
  label is "le" | "quantile"
    or @protected.has(label)
    or (@families.has(family) and @families[family].protected.has(label))
}

pub spec fn Policy.is_unwanted(self, family: Str, label: Str) -> Bool {
  @unwanted.has(label) or (@families.has(family) and @families[family].unwanted.has(label))
}

pub spec fn Policy.permits_removing(self, family: Str, label: Str) -> Bool {
  @is_removable(family, label) or (@is_unwanted(family, label) and not @is_protected(family, label))
}

pub spec fn Policy.is_removable(self, family: Str, label: Str) -> Bool {
  not @is_protected(family, label)
    and (is_listed(label, @removable)
      or (@families.has(family) and is_listed(label, @families[family].removable)))
}

spec fn is_listed(label: Str, entries: [Text]) -> Bool { entries.has(label) or entries.has("*") }

// Whatever a family lists, the labels that it doesn't name go in the policy's order.
pub proof fn families_keep_the_order(policy: Policy, family: Str, a: Str, b: Str) {
  require if policy.families.get(family) is some(own) {
    not own.removable.has(a) and not own.removable.has(b)
  }

  claim if policy.removal_rank(family, a) is some(first)
      and policy.removal_rank(family, b) is some(second) {
    (first < second) == (place(a, policy.removable) < place(b, policy.removable))
  }
}

spec fn place(label: Str, entries: [Text]) -> Int {
  entries.find_where(entry => entry == label) else entries.find("*") else entries.size
}
