// The cross-reference: a CSV file with a row for each pair of parts that's worth listing.
import csv
import ./explain { Findings }
import ./offers
import ./pairing { Part, Relation }
import ./rule { Rule }
import ./rulebook { Rulebook }
import ./search { Found, Stock }

const full_header: List<Text> = [
  "their_part", "our_part", "relation", "ours_blocked_by", "theirs_blocked_by", "unchecked",
  "details",
]

// The whole cross-reference, or just the part that's offered for each of theirs. `write_rows` gets
// one part of theirs and what was found for it, and no stock if its family has no rules.
pub table Form | header: [Text] | write_rows: fn(edit csv.Writer, Part, read Stock?, [Found]) {
  full         | full_header    | write_pairs
  offers       | offers.header  | offers.write_offer
}

// How many of their parts have each relation as their closest.
pub data Summary { closest: Map<Relation, Int> = Map(), unmatched: Int = 0 }

// Passes the report to `add` a part at a time, since it can be far larger than the catalogs.
pub fn write<E>(
  rules: Rulebook,
  theirs: [Part],
  ours: [Part],
  max_blockers: Size,
  form: Form,
  add: fn([u8]) fails E,
) -> Summary {
  var stocks = Map<Text, Stock>()
  for family, family_rules in rules {
    stocks[family] = Stock(family_rules, ours.filter(part => part.family == family), max_blockers)
  }

  var out = csv.Writer.for_people(',', line_ending: :lf), summary = Summary {}
  out.write_row(form.header)
  add(out.take_text())
  for part in theirs {
    stock: read Stock? = stocks.get(part.family)
    found = stock?.find(part) else []
    form.write_rows(edit out, part, stock, found)

    // The closest relation counts whether or not the form lists it.
    if found.first() is some(closest) {
      summary.closest.increment(closest.relation)
    } else {
      summary.unmatched += 1
    }

    add(out.take_text())
  }

  summary
}

fn write_pairs(edit out: csv.Writer, theirs: Part, stock: read Stock?, found: [Found]) {
  match stock {
    none =>
      out.write_row(unmatched_row(theirs, "there are no rules for the family \"{theirs.family}\""))
    some(_) if found.is_empty() => out.write_row(unmatched_row(theirs, ""))
    some(ours) => for pair in found { out.write_row(pair_row(ours, theirs, pair)) }
  }
}

fn unmatched_row(theirs: Part, details: Str) -> List<Text> {
  [theirs.number, "", "no_match", "", "", "", details]
}

fn pair_row(stock: Stock, theirs: Part, pair: Found) -> List<Text> {
  rules = stock.rules
  ours = stock.parts[pair.position]
  findings = Findings {
    against_ours: pairing.blockers(rules, ours, theirs),
    against_theirs: pairing.blockers(rules, theirs, ours),
    unchecked: pairing.unchecked(rules, theirs, ours),
  }

  [
    theirs.number,
    ours.number,
    pair.relation.name,
    names(rules, findings.against_ours),
    names(rules, findings.against_theirs),
    names(rules, findings.unchecked),
    explain.details(rules, ours, theirs, findings, stock.max_blockers).join(" | "),
  ]
}

fn names(rules: [Rule], positions: [Int]) -> Text {
  positions.map(i => rules[i].attribute[..]).join(" | ")
}

pub fn Summary.text(self) -> Text {
  counts = Relation.all.map(relation => "{@closest.get(relation) else 0} {relation.name}")
  "their parts, by closest match: {counts.join(", ")}, {@unmatched} no_match"
}
