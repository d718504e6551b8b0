// The cross-reference: a CSV file with a row for each pair of parts that's worth listing.
import csv
import ./explain { Findings }
import ./offers
import ./pairing { Part, Relation }
import ./rule { Rule }
import ./rulebook { Rulebook }
import ./search { Found, Stock }

const header: List<Text> = [
  "their_part", "our_part", "relation", "ours_blocked_by", "theirs_blocked_by", "unchecked",
  "details",
]

// The whole cross-reference, or just the part that's offered for each of theirs.
pub type Form = full | offers

// How many of their parts have each relation as their closest.
pub data Summary { closest: Map<Relation, Int> = Map(), unmatched: Int = 0 }

// Passes the report to `add` a part at a time, since it can be far larger than the catalogs.
pub fn write<E>(
  rules: Rulebook,
  theirs: [Part],
  ours: [Part],
  max_blockers: Size,
  form: Form,
  add: fn([u8]) fails E,
) -> Summary {
  var stocks = Map<Text, Stock>()
  for family, family_rules in rules {
    stocks[family] = Stock(family_rules, ours.filter(part => part.family == family), max_blockers)
  }

  var out = csv.Writer.for_people(',', line_ending: :lf), summary = Summary {}
  out.write_row(if form == :offers { offers.header } else { header })
  add(out.take_text())
  for part in theirs {
    closest = if stocks.get(part.family) is some(stock) {
      write_matches(edit out, stock, part, form)
    } else {
      out.write_row(match form {
        :full => unmatched_row(part, "there are no rules for the family \"{part.family}\"")
        :offers => offers.no_offer_row(part)
      })

      none
    }

    if closest is some(relation) {
      summary.closest.increment(relation)
    } else {
      summary.unmatched += 1
    }

    add(out.take_text())
  }

  summary
}

// Returns the closest relation that it found, whether or not the form lists it.
fn write_matches(edit out: csv.Writer, stock: Stock, theirs: Part, form: Form) -> Relation? {
  found = stock.find(theirs)
  match form {
    :offers => out.write_row(offers.row(stock, theirs, found))
    :full if found.is_empty() => out.write_row(unmatched_row(theirs, ""))
    :full => for pair in found { out.write_row(pair_row(stock, theirs, pair)) }
  }

  found.first()?.relation
}

fn unmatched_row(theirs: Part, details: Str) -> List<Text> {
  [theirs.number, "", "no_match", "", "", "", details]
}

fn pair_row(stock: Stock, theirs: Part, pair: Found) -> List<Text> {
  rules = stock.rules
  ours = stock.parts[pair.position]
  findings = Findings {
    against_ours: pairing.blockers(rules, ours, theirs),
    against_theirs: pairing.blockers(rules, theirs, ours),
    unchecked: pairing.unchecked(rules, theirs, ours),
  }

  [
    theirs.number,
    ours.number,
    pair.relation.name,
    names(rules, findings.against_ours),
    names(rules, findings.against_theirs),
    names(rules, findings.unchecked),
    explain.details(rules, ours, theirs, findings, stock.max_blockers).join(" | "),
  ]
}

fn names(rules: [Rule], positions: [Int]) -> Text {
  positions.map(i => rules[i].attribute).join(" | ")
}

pub fn Summary.text(self) -> Text {
  counts = Relation.all.map(relation => "{@closest.get(relation) else 0} {relation.name}")
  "their parts, by closest match: {counts.join(", ")}, {@unmatched} no_match"
}
