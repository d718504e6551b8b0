// Sorts our parts into groups that one rule can't tell apart, so that each group is judged once. A
// rule looks at a part's value, and if it has approvals, at whether the part has what those need.
import ./pairing { Part, accepts, waived_rules }
import ./rule { Rule, Value }
import ./stand_ins

type Presence = present | missing | unreadable

fn presence_of(value: Value) -> Presence {
  match value {
    :missing => :missing
    :unreadable => :unreadable
    :word(_) | :single(_) | :range(_) | :curve(_) => :present
  }
}

data Likeness { value: Value, needed: List<Presence> }

spec fn describes(likeness: Likeness, rules: [Rule], i: Int, part: Part) -> Bool {
  needs = rules[i].stand_ins.needs
  likeness.value == part.values[i]
    and likeness.needed.size == needs.size
    and every k, need in needs {
      0 <= need < part.values.size and likeness.needed[k] == presence_of(part.values[need])
    }
}

pub spec fn are_alike(rules: [Rule], i: Int, a: Part, b: Part) -> Bool {
  0 <= i < rules.size
    and a.values.size == rules.size
    and b.values.size == rules.size
    and a.values[i] == b.values[i]
    and every need in rules[i].stand_ins.needs {
      0 <= need < rules.size and presence_of(a.values[need]) == presence_of(b.values[need])
    }
}

pub proof fn alike_fare_alike(rules: [Rule], i: Int, a: Part, b: Part, theirs: Part) {
  require are_alike(rules, i, a, b) and theirs.values.size == rules.size

  claim accepts(rules, i, a, theirs) == accepts(rules, i, b, theirs)
  claim accepts(rules, i, theirs, a) == accepts(rules, i, theirs, b)

  words = rules[i].stand_ins
  if a.values[i] is :word(our_word) and theirs.values[i] is :word(their_word) {
    stand_ins.only_needs_matter(
      words,
      our_word,
      their_word,
      waived_rules(rules, a, theirs),
      waived_rules(rules, b, theirs),
    )
    stand_ins.only_needs_matter(
      words,
      their_word,
      our_word,
      waived_rules(rules, theirs, a),
      waived_rules(rules, theirs, b),
    )
  }
}

fn likeness_of(rules: [Rule], i: Size, part: Part) -> Likeness {
  claim describes(result, rules, i, part)

  Likeness {
    value: part.values[i],
    needed: rules[i].stand_ins.needs.map(need => presence_of(part.values[need])),
  }
}

pub data Groups {
  group_at: List<Size>,  // for each part
  examples: List<Size>,  // for each group, the position of one of its parts
  values: List<Value>,  // for each group, its parts' value, kept here so that they're quick to scan
}

pub spec fn Groups.sorts(self, rules: [Rule], i: Int, parts: [Part]) -> Bool {
  @group_at.size == parts.size and @values.size == @examples.size and every p, part in parts {
    @group_at[p] < @examples.size
      and @examples[@group_at[p]] < parts.size
      and are_alike(rules, i, parts[@examples[@group_at[p]]], part)
      and @values[@group_at[p]] == part.values[i]
  }
}

pub fn Groups.new(rules: [Rule], i: Size, parts: [Part]) -> Groups {
  require i < rules.size and parts.all(part => part.values.size == rules.size)

  claim result.sorts(rules, i, parts)

  var groups = Groups { group_at: [], examples: [], values: [] }, numbers = Map<Likeness, Size>()
  for p, part in parts {
    invariant groups.values.size == groups.examples.size
    invariant every likeness, group in numbers {
      group < groups.examples.size
        and groups.examples[group] < p
        and describes(likeness, rules, i, parts[groups.examples[group]])
        and groups.values[group] == likeness.value
    }

    group: Size = numbers.get_or_insert(likeness_of(rules, i, part), groups.examples.size)
    if group == groups.examples.size {
      groups.examples.push(p)
      groups.values.push(part.values[i])
    }

    groups.group_at.push(group)
  }

  groups
}
