// Finds the parts of ours that are worth listing beside one of theirs.
import ./pairing { Part, Relation }
import ./rule { Rule }

// Our parts of one family.
pub type Stock {
  pub readonly rules: List<Rule>,
  pub readonly parts: List<Part>,
  pub readonly max_blockers: Size,
}

// `position` is in `Stock.parts`.
pub data Found { position: Size, relation: Relation }

pub fn Stock.new(rules: [Rule], take parts: List<Part>, max_blockers: Size) -> Stock {
  Stock { rules: copy rules, parts, max_blockers }
}

// The closest relations come first, and parts with the same one keep their catalog's order.
pub fn Stock.find(self, theirs: Part) -> List<Found> {
  var found = List<Found>()
  for position, ours in @parts {
    relation = pairing.relate(@rules, theirs, ours, @max_blockers) else continue
    found.push(Found { position, relation })
  }

  found.sorted_by(pair => (Int(pair.relation), pair.position))
}
