// Sorts our parts into groups that a rule with approvals can't tell apart. Such a rule looks at a
// part's word, and at whether it has the values that the approvals need.
import ./pairing { Part, accepts, waived_rules }
import ./rule { Rule, Value }
import ./stand_ins

type Presence = present | missing | unreadable

fn presence_of(value: Value) -> Presence {
  match value {
    :missing => :missing
    :unreadable => :unreadable
    :word(_) | :single(_) | :range(_) | :curve(_) => :present
  }
}

data Likeness { word: Value, needed: List<Presence> }

spec fn describes(likeness: Likeness, rules: [Rule], i: Int, part: Part) -> Bool {
  needs = rules[i].stand_ins.needs
  likeness.word == part.values[i]
    and likeness.needed.size == needs.size
    and every k, need in needs {
      0 <= need < part.values.size and likeness.needed[k] == presence_of(part.values[need])
    }
}

pub spec fn are_alike(rules: [Rule], i: Int, a: Part, b: Part) -> Bool {
  0 <= i < rules.size
    and a.values.size == rules.size
    and b.values.size == rules.size
    and a.values[i] == b.values[i]
    and every need in rules[i].stand_ins.needs {
      0 <= need < rules.size and presence_of(a.values[need]) == presence_of(b.values[need])
    }
}

pub proof fn alike_fare_alike(rules: [Rule], i: Int, a: Part, b: Part, theirs: Part) {
  require are_alike(rules, i, a, b) and theirs.values.size == rules.size

  claim accepts(rules, i, a, theirs) == accepts(rules, i, b, theirs)
  claim accepts(rules, i, theirs, a) == accepts(rules, i, theirs, b)

  words = rules[i].stand_ins
  if a.values[i] is :word(our_word) and theirs.values[i] is :word(their_word) {
    stand_ins.only_needs_matter(
      words,
      our_word,
      their_word,
      waived_rules(rules, a, theirs),
      waived_rules(rules, b, theirs),
    )
    stand_ins.only_needs_matter(
      words,
      their_word,
      our_word,
      waived_rules(rules, theirs, a),
      waived_rules(rules, theirs, b),
    )
  }
}

fn likeness_of(rules: [Rule], i: Size, part: Part) -> Likeness {
  claim describes(result, rules, i, part)

  Likeness {
    word: part.values[i],
    needed: rules[i].stand_ins.needs.map(need => presence_of(part.values[need])),
  }
}

// The part at position p is like the one at `examples[group_at[p]]`.
pub data Groups { examples: List<Size>, group_at: List<Size> }

pub spec fn Groups.sorts(self, rules: [Rule], i: Int, parts: [Part]) -> Bool {
  @group_at.size == parts.size and every p, part in parts {
    @group_at[p] < @examples.size
      and @examples[@group_at[p]] < parts.size
      and are_alike(rules, i, parts[@examples[@group_at[p]]], part)
  }
}

pub fn Groups.new(rules: [Rule], i: Size, parts: [Part]) -> Groups {
  require i < rules.size and parts.all(part => part.values.size == rules.size)

  claim result.sorts(rules, i, parts)

  var groups = Groups { examples: [], group_at: [] }, numbers = Map<Likeness, Size>()
  for p, part in parts {
    invariant every likeness, group in numbers {
      group < groups.examples.size
        and groups.examples[group] < p
        and describes(likeness, rules, i, parts[groups.examples[group]])
    }

    likeness = likeness_of(rules, i, part)
    if not numbers.has(likeness) {
      numbers[likeness] = groups.examples.size
      groups.examples.push(p)
    }

    groups.group_at.push(numbers[likeness])
  }

  groups
}
