// How two parts relate, once every rule has been applied in both directions.
import ./fraction { Fraction }
import ./rule { Rule, Value, allows, is_waived, satisfies }
import ./stand_ins { Chain, is_approved, is_usable_chain }

// A part has a value for each of its family's rules, in the rules' order.
pub data Part { number: Text, family: Text, values: List<Value> }

// The report lists pairs by their rank, lowest first. The summary counts them in the order below.
pub table Relation     | rank: Int {
  equivalent           | 0
  ours_replaces_theirs | 1
  theirs_replaces_ours | 2
  near_miss            | 3
}

// There's a rule at `i`, and both parts are laid out for these rules.
spec fn has_values(rules: [Rule], i: Int, a: Part, b: Part) -> Bool {
  0 <= i < rules.size and a.values.size == rules.size and b.values.size == rules.size
}

pub spec fn waived_rules(rules: [Rule], a: Part, b: Part) -> [Int] {
  range_list(0, rules.size).filter(i => is_waived(rules[i], a.values[i], b.values[i]))
}

// Under rule `i`, a usable chain of approvals leads from the replacement's word to the original's.
pub spec fn has_approval(rules: [Rule], i: Int, replacement: Part, original: Part) -> Bool {
  has_values(rules, i, replacement, original)
    and rules[i].demand == :equal
    and replacement.values[i] is :word(offered)
    and original.values[i] is :word(wanted)
    and is_approved(
      rules[i].stand_ins.approvals(),
      offered,
      wanted,
      waived_rules(rules, replacement, original),
    )
}

// The two values were compared, and passed.
spec fn is_met(rules: [Rule], i: Int, replacement: Part, original: Part) -> Bool {
  satisfies(rules[i], replacement.values[i], original.values[i])
    or has_approval(rules, i, replacement, original)
}

pub spec fn accepts(rules: [Rule], i: Int, replacement: Part, original: Part) -> Bool {
  has_values(rules, i, replacement, original)
    and (allows(rules[i], replacement.values[i], original.values[i])
      or has_approval(rules, i, replacement, original))
}

pub spec fn can_replace(rules: [Rule], replacement: Part, original: Part) -> Bool {
  every i in 0..rules.size { accepts(rules, i, replacement, original) }
}

// How many of the first `n` rules stand in the way.
pub spec fn blocker_count(rules: [Rule], replacement: Part, original: Part, n: Int) -> Int {
  range_list(0, n).count(i => not accepts(rules, i, replacement, original))
}

pub spec fn stand_in_count(rules: [Rule], replacement: Part, original: Part) -> Int {
  range_list(0, rules.size).count(i => has_approval(rules, i, replacement, original))
}

pub spec fn relation_of(rules: [Rule], theirs: Part, ours: Part, max_blockers: Int) -> Relation? {
  opaque

  if can_replace(rules, ours, theirs) {
    return if can_replace(rules, theirs, ours) { :equivalent } else { :ours_replaces_theirs }
  }

  if can_replace(rules, theirs, ours) { return :theirs_replaces_ours }
  fewest = min(
    blocker_count(rules, ours, theirs, rules.size),
    blocker_count(rules, theirs, ours, rules.size),
  )
  if fewest <= max_blockers { :near_miss } else { none }
}

// Returns none for two parts that are too far apart to list.
pub fn relate(rules: [Rule], theirs: Part, ours: Part, max_blockers: Size) -> Relation? {
  require theirs.values.size == rules.size and ours.values.size == rules.size

  spec forward = can_replace(rules, ours, theirs)
  spec backward = can_replace(rules, theirs, ours)
  claim (result == :equivalent) == (forward and backward)
  claim (result == :ours_replaces_theirs) == (forward and not backward)
  claim (result == :theirs_replaces_ours) == (backward and not forward)
  claim result == relation_of(rules, theirs, ours, max_blockers)

  against_ours = count_blockers(rules, ours, theirs, max_blockers)
  against_theirs = count_blockers(rules, theirs, ours, max_blockers)
  match (against_ours, against_theirs) {
    (some(0), some(0)) => :equivalent
    (some(0), _) => :ours_replaces_theirs
    (_, some(0)) => :theirs_replaces_ours
    (none, none) => none
    else => :near_miss
  }
}

// Gives up, and returns none, as soon as there are more than `limit`.
fn count_blockers(rules: [Rule], replacement: Part, original: Part, limit: Size) -> Int? {
  require replacement.values.size == rules.size and original.values.size == rules.size

  claim (result == 0) == can_replace(rules, replacement, original)
  claim (result is not none) == (blocker_count(rules, replacement, original, rules.size) <= limit)

  var count = 0
  for i in 0..rules.size {
    invariant count == blocker_count(rules, replacement, original, i) and count <= limit
    invariant (count == 0) == every j in 0..i { accepts(rules, j, replacement, original) }

    if blocks(rules, i, replacement, original) { count += 1 }
    if count > limit { return none }
  }

  count
}

pub fn blocks(rules: [Rule], i: Size, replacement: Part, original: Part) -> Bool {
  require replacement.values.size == rules.size and original.values.size == rules.size

  claim result == not accepts(rules, i, replacement, original)

  rules[i].judge(replacement.values[i], original.values[i]).blocks
    and not stands_in(rules, i, replacement, original)
}

// Whether the replacement's word for rule `i` stands in for the original's.
pub fn stands_in(rules: [Rule], i: Size, replacement: Part, original: Part) -> Bool {
  require replacement.values.size == rules.size and original.values.size == rules.size

  claim result == has_approval(rules, i, replacement, original)

  if rules[i].stand_ins.approvals().is_empty() or rules[i].demand != :equal { return false }
  :word(offered) = replacement.values[i] else return false
  :word(wanted) = original.values[i] else return false
  rules[i].stand_ins.approves(offered, wanted, unchecked(rules, original, replacement))
}

// How many of the replacement's words stand in for the original's, whatever else blocks it.
pub fn count_stand_ins(rules: [Rule], replacement: Part, original: Part) -> Int {
  require replacement.values.size == rules.size and original.values.size == rules.size

  claim result == stand_in_count(rules, replacement, original)

  var count = 0
  for i in 0..rules.size {
    if stands_in(rules, i, replacement, original) { count += 1 }
  }

  count
}

// Returns the positions of the rules that keep `replacement` from replacing `original`.
pub fn blockers(rules: [Rule], replacement: Part, original: Part) -> List<Int> {
  require replacement.values.size == rules.size and original.values.size == rules.size

  claim result
    == range_list(0, rules.size).filter(i => not accepts(rules, i, replacement, original))

  var found = List<Int>()
  for i in 0..rules.size {
    if blocks(rules, i, replacement, original) { found.push(i) }
  }

  found
}

// Returns the positions of the optional rules that were skipped for want of a value.
pub fn unchecked(rules: [Rule], theirs: Part, ours: Part) -> List<Int> {
  require theirs.values.size == rules.size and ours.values.size == rules.size

  claim result == waived_rules(rules, ours, theirs)

  // A rule that neither blocks nor is listed here has really been met, in whichever direction.
  claim every i in 0..rules.size {
    if not result.has(i) {
      accepts(rules, i, ours, theirs) == is_met(rules, i, ours, theirs)
        and accepts(rules, i, theirs, ours) == is_met(rules, i, theirs, ours)
    }
  }

  var found = List<Int>()
  for i, each_rule in rules {
    if each_rule.is_unchecked(ours.values[i], theirs.values[i]) { found.push(i) }
  }

  found
}

pub proof fn too_far_to_list(rules: [Rule], theirs: Part, ours: Part, max_blockers: Size) {
  require theirs.values.size == rules.size and ours.values.size == rules.size

  claim if blocker_count(rules, ours, theirs, rules.size) > max_blockers
      and blocker_count(rules, theirs, ours, rules.size) > max_blockers {
    relation_of(rules, theirs, ours, max_blockers) is none
  }
}

// The harm that must never happen: a customer gets a part on the strength of a blank cell, or one
// that may be made to a size that the original's drawing forbids.
pub proof fn an_offer_is_safe(
  rules: [Rule],
  theirs: Part,
  ours: Part,
  max_blockers: Size,
  i: Size,
) {
  require theirs.values.size == rules.size and ours.values.size == rules.size
  require i < rules.size and rules[i].is_required

  claim if relate(rules, theirs, ours, max_blockers) is some(:equivalent | :ours_replaces_theirs) {
    ours.values[i] is not (:missing | :unreadable)
      and theirs.values[i] is not (:missing | :unreadable)
      and if rules[i].demand == :fit_within {
        ours.values[i] is :range(offered)
          and theirs.values[i] is :range(allowed)
          and every size: Fraction {
            if offered.holds(size) { allowed.holds(size) }
          }
      }
  }
}

// All that the chain's approvals need was there to compare in both parts, and passed.
spec fn has_passed_needs(
  rules: [Rule],
  i: Int,
  chain: [Int],
  replacement: Part,
  original: Part,
) -> Bool {
  every a in chain {
    every need in 0..rules.size {
      if rules[i].stand_ins.approvals()[a].needs.has(need) {
        replacement.values[need] is not (:missing | :unreadable)
          and original.values[need] is not (:missing | :unreadable)
          and is_met(rules, need, replacement, original)
      }
    }
  }
}

// Nor does a customer get another word than the one they asked for, unless approvals lead from it
// to theirs, and nothing that those need was taken on trust.
pub proof fn another_word_is_safe(rules: [Rule], replacement: Part, original: Part, i: Size) {
  require replacement.values.size == rules.size and original.values.size == rules.size
  require i < rules.size and can_replace(rules, replacement, original)

  spec approvals = rules[i].stand_ins.approvals()
  claim if replacement.values[i] is :word(offered) and original.values[i] is :word(wanted) {
    offered == wanted or any chain: Chain {
      is_usable_chain(approvals, chain.positions, offered, wanted, [])
        and has_passed_needs(rules, i, chain.positions, replacement, original)
    }
  }

  :word(offered) = replacement.values[i] else return
  :word(wanted) = original.values[i] else return
  if offered == wanted { return }
  skipped = waived_rules(rules, replacement, original)
  prove accepts(rules, i, replacement, original)
  prove every need in 0..rules.size {
    if not skipped.has(need) {
      replacement.values[need] is not (:missing | :unreadable)
        and original.values[need] is not (:missing | :unreadable)
        and is_met(rules, need, replacement, original)
    }
  }

  prove every chain: Chain {
    if is_usable_chain(approvals, chain.positions, offered, wanted, skipped) {
      is_usable_chain(approvals, chain.positions, offered, wanted, [])
        and has_passed_needs(rules, i, chain.positions, replacement, original)
    }
  }
}

// A rule with no approvals goes by its two values alone.
pub proof fn only_approvals_stand_in(rules: [Rule], i: Size, replacement: Part, original: Part) {
  require replacement.values.size == rules.size and original.values.size == rules.size
  require i < rules.size and rules[i].stand_ins.approvals().is_empty()

  claim not has_approval(rules, i, replacement, original)
}
