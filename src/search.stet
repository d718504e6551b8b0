// Finds the parts of ours that are worth listing beside one of theirs.
//
// Catalogs repeat their sizes and words, so our parts are sorted into groups that a rule can't tell
// apart, and a group is judged at most once for each part of theirs. That rules out nearly all of
// our parts. The rest are compared in full.
import ./groups { Groups, alike_fare_alike }
import ./pairing { Part, Relation, accepts, blocker_count, relation_of, stand_in_count }
import ./rule { Rule, Value, allows }

// How a rule helps to rule parts out before they're compared in full.
type Screen =
  | by_value(Groups)  // Every group is judged first.
  // These take longer, so only the groups of the parts that are left are judged.
  | by_approvals(Groups)
  | unscreened  // The rule seldom blocks both directions, so it would rule out few.

fn Screen.new(rules: [Rule], i: Size, parts: [Part]) -> Screen {
  require i < rules.size and parts.all(part => part.values.size == rules.size)

  claim result.suits(rules, i, parts)

  if not rules[i].stand_ins.approvals().is_empty() { return :by_approvals(Groups(rules, i, parts)) }
  if rules[i].demand is :equal | :fit_within {
    :by_value(Groups(rules, i, parts))
  } else {
    :unscreened
  }
}

spec fn Screen.suits(self, rules: [Rule], i: Int, parts: [Part]) -> Bool {
  match self {
    :by_value(groups) => not lists_approvals(rules[i]) and groups.sorts(rules, i, parts)
    :by_approvals(groups) => lists_approvals(rules[i]) and groups.sorts(rules, i, parts)
    :unscreened => not lists_approvals(rules[i])
  }
}

spec fn lists_approvals(by: Rule) -> Bool { not by.stand_ins.approvals().is_empty() }

// Our parts of one family.
pub type Stock {
  pub readonly rules: List<Rule>,
  pub readonly parts: List<Part>,
  pub readonly max_blockers: Size,
  screens: List<Screen>,  // for each rule
}
  claim every part in @parts { part.values.size == @rules.size }
  claim @screens.size == @rules.size
    and every i, screen in @screens { screen.suits(@rules, i, @parts) }

// `position` is in `Stock.parts`, and `stand_ins` counts our words that stand in for theirs.
pub data Found { position: Size, relation: Relation, stand_ins: Int }

pub fn Stock.new(rules: [Rule], take parts: List<Part>, max_blockers: Size) -> Stock {
  require parts.all(part => part.values.size == rules.size)

  claim result.rules == rules and result.parts == old parts and result.max_blockers == max_blockers

  screens = List.filled_by(rules.size, i => Screen(rules, i, parts))
  Stock { rules: copy rules, parts, max_blockers, screens }
}

// The closest relations come first, then the fewest stand-ins, and then the catalog's order
// decides.
spec fn Found.comes_before(self, other: Found) -> Bool {
  if @relation == other.relation {
    @stand_ins < other.stand_ins or (@stand_ins == other.stand_ins and @position < other.position)
  } else {
    closeness(@relation) > closeness(other.relation)
  }
}

spec fn closeness(relation: Relation) -> Int {
  match relation {
    :equivalent => 3
    :ours_replaces_theirs => 2
    :theirs_replaces_ours => 1
    :near_miss => 0
  }
}

pub fn Stock.find(self, theirs: Part) -> List<Found> {
  require theirs.values.size == @rules.size

  // Whatever is found is so, and nothing is overlooked.
  claim every pair in result {
    pair.position < @parts.size
      and pair.relation == @relation_at(pair.position, theirs)
      and pair.stand_ins == stand_in_count(@rules, @parts[pair.position], theirs)
  }

  claim every p in 0..@parts.size {
    if @relation_at(p, theirs) is not none {
      any pair in result { pair.position == p }
    }
  }

  // No part is listed twice, and the list is in order.
  claim every j in 0..result.size {
    every i in 0..j {
      result[i].position != result[j].position and result[i].comes_before(result[j])
    }
  }

  var found = List<Found>()
  var judged: Judged = @screens.map(screen => {
    size = if screen is :by_approvals(groups) { groups.examples.size } else { 0 }
    List<Blocked?>.filled(size, none)
  })

  for position, sure_blockers in @count_sure_blockers(theirs) {
    invariant every p in 0..position {
      if @relation_at(p, theirs) is not none {
        any pair in found { pair.position == p }
      }
    }

    invariant every pair in found {
      pair.position < position
        and pair.relation == @relation_at(pair.position, theirs)
        and pair.stand_ins == stand_in_count(@rules, @parts[pair.position], theirs)
    }

    invariant every j in 0..found.size {
      every i in 0..j { found[i].position < found[j].position }
    }

    invariant @is_known_rightly(judged, theirs)

    proof pairing.too_far_to_list(@rules, theirs, @parts[position], @max_blockers)
    proof counts_add_up(self, @parts[position], theirs, @rules.size)
    proof counts_add_up(self, theirs, @parts[position], @rules.size)

    if sure_blockers > @max_blockers { continue }
    if @approvals_rule_out(edit judged, position, theirs, @max_blockers - sure_blockers) {
      continue
    }

    relation = pairing.relate(@rules, theirs, @parts[position], @max_blockers) else continue
    stand_ins = pairing.count_stand_ins(@rules, @parts[position], theirs)
    found.push(Found { position, relation, stand_ins })
  }

  // The sort is stable, so ties stay in the catalog's order.
  found.sorted_by(pair => (pair.relation.rank, pair.stand_ins))
}

pub spec fn Stock.relation_at(self, position: Int, theirs: Part) -> Relation? {
  relation_of(@rules, theirs, @parts[position], @max_blockers)
}

// Counts, for each of our parts, the rules screened by value that block both directions.
fn Stock.count_sure_blockers(self, theirs: Part) -> List<Int> {
  require theirs.values.size == @rules.size

  claim @are_lower_bounds(result, theirs, @rules.size)

  var counts = List.filled(@parts.size, 0)
  for i, each_rule in @rules {
    invariant @are_lower_bounds(counts, theirs, i)

    :by_value(groups) = @screens[i] else continue
    prove every ours in @parts {
      not pairing.has_approval(@rules, i, ours, theirs)
        and not pairing.has_approval(@rules, i, theirs, ours)
    } by {
      pairing.only_approvals_stand_in(@rules, i, ours, theirs)
      pairing.only_approvals_stand_in(@rules, i, theirs, ours)
    }

    add_blockers(edit counts, groups, each_rule, theirs.values[i])
  }

  counts
}

spec fn Stock.are_lower_bounds(self, counts: [Int], theirs: Part, n: Int) -> Bool {
  counts.size == @parts.size and every p, ours in @parts {
    counts[p] <= @blockers_without_approvals(ours, theirs, n)
      and counts[p] <= @blockers_without_approvals(theirs, ours, n)
  }
}

// How many of the first `n` rules have no approvals, and stand in the way.
spec fn Stock.blockers_without_approvals(self, replacement: Part, original: Part, n: Int) -> Int {
  range_list(0, n)
    .count(i => not lists_approvals(@rules[i]) and not accepts(@rules, i, replacement, original))
}

// How many of the first `n` rules have approvals, and stand in the way.
spec fn Stock.blockers_with_approvals(self, replacement: Part, original: Part, n: Int) -> Int {
  range_list(0, n)
    .count(i => lists_approvals(@rules[i]) and not accepts(@rules, i, replacement, original))
}

proof fn counts_add_up(stock: Stock, replacement: Part, original: Part, n: Size) {
  require replacement.values.size == stock.rules.size and original.values.size == stock.rules.size
  require n <= stock.rules.size

  claim blocker_count(stock.rules, replacement, original, n)
    == stock.blockers_without_approvals(replacement, original, n)
      + stock.blockers_with_approvals(replacement, original, n)
}

fn add_blockers(edit counts: List<Int>, groups: Groups, by: Rule, theirs: Value) {
  claim counts.size == old counts.size
  claim every p in 0..counts.size {
    ours = groups.values[groups.group_at[p]]
    counts[p]
      == (old counts)[p] + if allows(by, ours, theirs) or allows(by, theirs, ours) { 0 } else { 1 }
  }

  blockers = groups.values.map(ours => {
    if by.judge(ours, theirs).blocks and by.judge(theirs, ours).blocks { 1 } else { 0 }
  })

  for p in 0..counts.size { counts[p] += blockers[groups.group_at[p]] }
}

// Whether one rule keeps our part from replacing theirs, and the reverse.
data Blocked { ours: Bool, theirs: Bool }

// For each rule with approvals, what's known so far of each of its groups, beside one part of
// theirs.
type Judged = List<List<Blocked?>>

spec fn Stock.is_known_rightly(self, judged: Judged, theirs: Part) -> Bool {
  judged.size == @screens.size and every i, screen in @screens {
    if screen is :by_approvals(groups) {
      judged[i].size == groups.examples.size and every group, example in groups.examples {
        if judged[i][group] is some(blocked) {
          example < @parts.size
            and blocked.ours == not accepts(@rules, i, @parts[example], theirs)
            and blocked.theirs == not accepts(@rules, i, theirs, @parts[example])
        }
      }
    }
  }
}

// Whether more than `limit` of the rules with approvals block each direction, for our part at
// `position`. An approval often works one way only, so the directions are counted apart.
fn Stock.approvals_rule_out(
  self,
  edit judged: Judged,
  position: Size,
  theirs: Part,
  limit: Int,
) -> Bool {
  require theirs.values.size == @rules.size and position < @parts.size
  proved require @is_known_rightly(judged, theirs)

  spec ours = @parts[position]
  claim @is_known_rightly(judged, theirs)
  claim if result {
    @blockers_with_approvals(ours, theirs, @rules.size) > limit
      and @blockers_with_approvals(theirs, ours, @rules.size) > limit
  }

  var against_ours = 0, against_theirs = 0
  for i, screen in @screens {
    invariant @is_known_rightly(judged, theirs)
    invariant against_ours == @blockers_with_approvals(ours, theirs, i)
    invariant against_theirs == @blockers_with_approvals(theirs, ours, i)

    :by_approvals(groups) = screen else continue
    group = groups.group_at[position]
    proof alike_fare_alike(@rules, i, @parts[groups.examples[group]], ours, theirs)
    edit known = judged[i][group]
    blocked = known else @judge_both_ways(i, groups.examples[group], theirs)
    known = blocked
    against_ours += if blocked.ours { 1 } else { 0 }
    against_theirs += if blocked.theirs { 1 } else { 0 }
    if min(against_ours, against_theirs) > limit { return true }
  }

  false
}

fn Stock.judge_both_ways(self, i: Size, position: Size, theirs: Part) -> Blocked {
  Blocked {
    ours: pairing.blocks(@rules, i, @parts[position], theirs),
    theirs: pairing.blocks(@rules, i, theirs, @parts[position]),
  }
}
