// Finds the parts of ours that are worth listing beside one of theirs.
//
// Catalogs repeat their sizes and materials, so each distinct value of those is judged just once
// for each part of theirs. That rules out nearly all of our parts. A rule with approvals takes
// longer to judge, so it's only tried on those that are left, once for each group of parts that are
// alike to it. The rest are compared in full.
import ./groups { Groups, alike_fare_alike }
import ./pairing { Part, Relation, accepts, blocker_count, relation_of, stand_in_count }
import ./rule { Rule, Value, allows }

// One attribute of all our parts. The part at position p has `distinct[value_at[p]]`.
type Column { distinct: List<Value>, value_at: List<Size> }

spec fn Column.lists(self, parts: [Part], attribute: Int) -> Bool {
  @value_at.size == parts.size and every p, part in parts {
    attribute < part.values.size
      and @value_at[p] < @distinct.size
      and @distinct[@value_at[p]] == part.values[attribute]
  }
}

fn Column.new(parts: [Part], attribute: Size) -> Column {
  claim result.lists(parts, attribute)

  var column = Column { distinct: [], value_at: [] }, positions = Map<Value, Size>()
  for part in parts {
    invariant every value, at in positions {
      at < column.distinct.size and column.distinct[at] == value
    }

    value = part.values[attribute]
    if not positions.has(value) {
      positions[value] = column.distinct.size
      column.distinct.push(value)
    }

    column.value_at.push(positions[value])
  }

  column
}

// Our parts of one family. There's a column for each rule that's likely to rule out many of them.
pub type Stock {
  pub readonly rules: List<Rule>,
  pub readonly parts: List<Part>,
  pub readonly max_blockers: Size,
  columns: Map<Size, Column>,
  groups: List<Groups?>,  // for each rule, if it has approvals
}
  claim every part in @parts { part.values.size == @rules.size }
  claim every i, column in @columns {
    i < @rules.size and @rules[i].stand_ins.approvals().is_empty() and column.lists(@parts, i)
  }
  claim @groups.size == @rules.size and every i, maybe_groups in @groups {
    if maybe_groups is some(groups) { not @columns.has(i) and groups.sorts(@rules, i, @parts) }
  }

// `position` is in `Stock.parts`, and `stand_ins` counts our words that stand in for theirs.
pub data Found { position: Size, relation: Relation, stand_ins: Int }

pub fn Stock.new(rules: [Rule], take parts: List<Part>, max_blockers: Size) -> Stock {
  require parts.all(part => part.values.size == rules.size)

  claim result.rules == rules and result.parts == old parts and result.max_blockers == max_blockers

  var columns = Map<Size, Column>()
  for i, each_rule in rules {
    if each_rule.demand is :equal | :fit_within and each_rule.stand_ins.approvals().is_empty() {
      columns[i] = Column(parts, i)
    }
  }

  groups = List.filled_by(rules.size, i => {
    if rules[i].stand_ins.approvals().is_empty() { none } else { Groups(rules, i, parts) }
  })

  Stock { rules: copy rules, parts, max_blockers, columns, groups }
}

// The closest relations come first, then the fewest stand-ins, and then the catalog's order
// decides.
spec fn Found.comes_before(self, other: Found) -> Bool {
  if @relation == other.relation {
    @stand_ins < other.stand_ins or (@stand_ins == other.stand_ins and @position < other.position)
  } else {
    closeness(@relation) > closeness(other.relation)
  }
}

spec fn closeness(relation: Relation) -> Int {
  match relation {
    :equivalent => 3
    :ours_replaces_theirs => 2
    :theirs_replaces_ours => 1
    :near_miss => 0
  }
}

pub fn Stock.find(self, theirs: Part) -> List<Found> {
  require theirs.values.size == @rules.size

  // Whatever is found is so, and nothing is overlooked.
  claim every pair in result {
    pair.position < @parts.size
      and pair.relation == @relation_at(pair.position, theirs)
      and pair.stand_ins == stand_in_count(@rules, @parts[pair.position], theirs)
  }

  claim every p in 0..@parts.size {
    if @relation_at(p, theirs) is not none {
      any pair in result { pair.position == p }
    }
  }

  // No part is listed twice, and the list is in order.
  claim every j in 0..result.size {
    every i in 0..j {
      result[i].position != result[j].position and result[i].comes_before(result[j])
    }
  }

  var found = List<Found>()
  var judged: Judged =
    @groups.map(groups => List<Blocked?>.filled(groups?.examples.size else 0, none))
  for position, sure_blockers in @count_sure_blockers(theirs) {
    invariant every p in 0..position {
      if @relation_at(p, theirs) is not none {
        any pair in found { pair.position == p }
      }
    }

    invariant every pair in found {
      pair.position < position
        and pair.relation == @relation_at(pair.position, theirs)
        and pair.stand_ins == stand_in_count(@rules, @parts[pair.position], theirs)
    }

    invariant every j in 0..found.size {
      every i in 0..j { found[i].position < found[j].position }
    }

    invariant @is_known_rightly(judged, theirs)

    proof pairing.too_far_to_list(@rules, theirs, @parts[position], @max_blockers)
    proof counts_add_up(self, @parts[position], theirs, @rules.size)
    proof counts_add_up(self, theirs, @parts[position], @rules.size)

    if sure_blockers > @max_blockers { continue }
    if @words_rule_out(edit judged, position, theirs, @max_blockers - sure_blockers) { continue }
    relation = pairing.relate(@rules, theirs, @parts[position], @max_blockers) else continue
    stand_ins = pairing.count_stand_ins(@rules, @parts[position], theirs)
    found.push(Found { position, relation, stand_ins })
  }

  found.sorted_by(pair => (Int(pair.relation), pair.stand_ins))
}

pub spec fn Stock.relation_at(self, position: Int, theirs: Part) -> Relation? {
  relation_of(@rules, theirs, @parts[position], @max_blockers)
}

// Counts, for each of our parts, the columns that block both directions.
fn Stock.count_sure_blockers(self, theirs: Part) -> List<Int> {
  require theirs.values.size == @rules.size

  claim @are_lower_bounds(result, theirs, @rules.size)

  var counts = List.filled(@parts.size, 0)
  for i, each_rule in @rules {
    invariant @are_lower_bounds(counts, theirs, i)

    column = @columns.get(i) else continue
    prove every ours in @parts {
      not pairing.has_approval(@rules, i, ours, theirs)
        and not pairing.has_approval(@rules, i, theirs, ours)
    } by {
      pairing.only_approvals_stand_in(@rules, i, ours, theirs)
      pairing.only_approvals_stand_in(@rules, i, theirs, ours)
    }

    add_blockers(edit counts, column, each_rule, theirs.values[i])
  }

  counts
}

spec fn Stock.are_lower_bounds(self, counts: [Int], theirs: Part, n: Int) -> Bool {
  counts.size == @parts.size and every p, ours in @parts {
    counts[p] <= @column_blockers(ours, theirs, n)
      and counts[p] <= @column_blockers(theirs, ours, n)
  }
}

// How many of the first `n` rules have no approvals, and stand in the way.
spec fn Stock.column_blockers(self, replacement: Part, original: Part, n: Int) -> Int {
  range_list(0, n).count(i => @groups[i] is none and not accepts(@rules, i, replacement, original))
}

spec fn Stock.word_blockers(self, replacement: Part, original: Part, n: Int) -> Int {
  range_list(0, n)
    .count(i => @groups[i] is not none and not accepts(@rules, i, replacement, original))
}

proof fn counts_add_up(stock: Stock, replacement: Part, original: Part, n: Size) {
  require replacement.values.size == stock.rules.size and original.values.size == stock.rules.size
  require n <= stock.rules.size

  claim blocker_count(stock.rules, replacement, original, n)
    == stock.column_blockers(replacement, original, n)
      + stock.word_blockers(replacement, original, n)
}

fn add_blockers(edit counts: List<Int>, column: Column, by: Rule, theirs: Value) {
  claim counts.size == old counts.size
  claim every p in 0..counts.size {
    ours = column.distinct[column.value_at[p]]
    counts[p]
      == (old counts)[p] + if allows(by, ours, theirs) or allows(by, theirs, ours) { 0 } else { 1 }
  }

  blocks =
    column.distinct.map(ours => by.judge(ours, theirs).blocks and by.judge(theirs, ours).blocks)
  for p in 0..counts.size {
    counts[p] += if blocks[column.value_at[p]] { 1 } else { 0 }
  }
}

// Whether one rule keeps our part from replacing theirs, and the reverse.
data Blocked { ours: Bool, theirs: Bool }

// For each rule, what's known so far of each of its groups, beside one part of theirs.
type Judged = List<List<Blocked?>>

spec fn Stock.is_known_rightly(self, judged: Judged, theirs: Part) -> Bool {
  judged.size == @groups.size and every i, maybe_groups in @groups {
    if maybe_groups is some(groups) {
      judged[i].size == groups.examples.size and every group, example in groups.examples {
        if judged[i][group] is some(blocked) {
          example < @parts.size
            and blocked.ours == not accepts(@rules, i, @parts[example], theirs)
            and blocked.theirs == not accepts(@rules, i, theirs, @parts[example])
        }
      }
    }
  }
}

// Whether more than `limit` of the rules with approvals block each direction, for our part at
// `position`. An approval often works one way only, so the directions are counted apart.
fn Stock.words_rule_out(
  self,
  edit judged: Judged,
  position: Size,
  theirs: Part,
  limit: Int,
) -> Bool {
  require theirs.values.size == @rules.size and position < @parts.size
  proved require @is_known_rightly(judged, theirs)

  spec ours = @parts[position]
  claim @is_known_rightly(judged, theirs)
  claim if result {
    @word_blockers(ours, theirs, @rules.size) > limit
      and @word_blockers(theirs, ours, @rules.size) > limit
  }

  var against_ours = 0, against_theirs = 0
  for i, maybe_groups in @groups {
    invariant @is_known_rightly(judged, theirs)
    invariant against_ours == @word_blockers(ours, theirs, i)
    invariant against_theirs == @word_blockers(theirs, ours, i)

    groups = maybe_groups else continue
    group = groups.group_at[position]
    proof alike_fare_alike(@rules, i, @parts[groups.examples[group]], ours, theirs)
    edit known = judged[i][group]
    blocked = known else @judge_both_ways(i, groups.examples[group], theirs)
    known = blocked
    against_ours += if blocked.ours { 1 } else { 0 }
    against_theirs += if blocked.theirs { 1 } else { 0 }
    if min(against_ours, against_theirs) > limit { return true }
  }

  false
}

fn Stock.judge_both_ways(self, i: Size, position: Size, theirs: Part) -> Blocked {
  Blocked {
    ours: pairing.blocks(@rules, i, @parts[position], theirs),
    theirs: pairing.blocks(@rules, i, theirs, @parts[position]),
  }
}
