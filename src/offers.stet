// The short list for a customer: one part of ours, or none, beside each of theirs.
import ./explain
import ./pairing { Part }
import ./rule { Rule }
import ./search { Found, Stock }

pub const header: List<Text> = ["their_part", "our_part", "relation", "remarks"]

// `found` is what the stock has for their part, in the full report's order.
pub fn row(stock: Stock, theirs: Part, found: [Found]) -> List<Text> {
  offer = choose(found) else return no_offer_row(theirs)
  ours = stock.parts[offer.position]
  [theirs.number, ours.number, offer.relation.name, remarks(stock.rules, theirs, ours).join(" | ")]
}

pub fn no_offer_row(theirs: Part) -> List<Text> { [theirs.number, "", "no_offer", ""] }

fn choose(found: [Found]) -> Found? {
  found.first_where(pair => pair.relation is :equivalent | :ours_replaces_theirs)
}

// The list has no details, so this is the customer's only word of a stand-in.
fn remarks(rules: [Rule], theirs: Part, ours: Part) -> List<Text> {
  unchecked = pairing.unchecked(rules, theirs, ours)
  var said = List<Text>()
  for i, by in rules {
    if unchecked.has(i) {
      said.push("{by.attribute}: not checked")
    } else if pairing.stands_in(rules, i, ours, theirs) {
      said.push(explain.stand_in(by, ours.values[i], theirs.values[i], :ours, unchecked))
    }
  }

  said
}
