// Sorts our parts into groups that a rule with approvals can't tell apart. Such a rule looks at a
// part's word, and at whether it has the values that the approvals need.
import ./pairing { Part, accepts }
import ./rule { Rule, Value }

type Presence = present | missing | unreadable

fn presence_of(value: Value) -> Presence {
  match value {
    :missing => :missing
    :unreadable => :unreadable
    :word(_) | :single(_) | :range(_) | :curve(_) => :present
  }
}

data Likeness { word: Value, needed: List<Presence> }

fn likeness_of(rules: [Rule], i: Size, part: Part) -> Likeness {
  Likeness {
    word: part.values[i],
    needed: rules[i].stand_ins.needs.map(need => presence_of(part.values[need])),
  }
}

// The part at position p is like the one at `examples[group_at[p]]`.
pub data Groups { examples: List<Size>, group_at: List<Size> }

pub fn Groups.new(rules: [Rule], i: Size, parts: [Part]) -> Groups {
  var groups = Groups { examples: [], group_at: [] }, numbers = Map<Likeness, Size>()
  for p, part in parts {
    likeness = likeness_of(rules, i, part)
    if not numbers.has(likeness) {
      numbers[likeness] = groups.examples.size
      groups.examples.push(p)
    }

    groups.group_at.push(numbers[likeness])
  }

  groups
}
