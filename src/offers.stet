// The short list for a customer: one part of ours, or none, beside each of theirs.
import csv
import ./explain
import ./pairing { Part, can_replace, has_approval, stand_in_count }
import ./rule { Rule, is_waived }
import ./search { Found, Stock }

pub const header: List<Text> = ["their_part", "our_part", "relation", "remarks"]

// `found` is what the stock has for their part, in the full report's order.
pub fn write_offer(edit out: csv.Writer, theirs: Part, stock: read Stock?, found: [Found]) {
  if stock is some(ours) and choose(found) is some(offer) {
    out.write_row(offer_row(ours, theirs, offer))
  } else {
    out.write_row([theirs.number, "", "no_offer", ""])
  }
}

fn offer_row(stock: Stock, theirs: Part, offer: Found) -> List<Text> {
  ours = stock.parts[offer.position]
  [theirs.number, ours.number, offer.relation.name, remarks(stock.rules, theirs, ours).join(" | ")]
}

fn choose(found: [Found]) -> Found? {
  found.first_where(pair => pair.relation is :equivalent | :ours_replaces_theirs)
}

// The harm that must never happen: a customer is offered a part that can't replace theirs, or is
// turned away although we have one that can.
pub proof fn an_offer_is_made_when_it_can_be(stock: Stock, theirs: Part) {
  require theirs.values.size == stock.rules.size

  claim match choose(stock.find(theirs)) {
    some(offer) => offer.position < stock.parts.size
      and can_replace(stock.rules, stock.parts[offer.position], theirs)
      and offer.relation
        == if can_replace(stock.rules, theirs, stock.parts[offer.position]) {
          :equivalent
        } else {
          :ours_replaces_theirs
        }
    none => every ours in stock.parts { not can_replace(stock.rules, ours, theirs) }
  }
}

// Lower is better. It doesn't depend on `max_blockers`, so neither does the offer.
spec fn rank(stock: Stock, position: Int, theirs: Part) -> (Int, Int, Int) {
  ours = stock.parts[position]
  one_way = if can_replace(stock.rules, theirs, ours) { 0 } else { 1 }
  (one_way, stand_in_count(stock.rules, ours, theirs), position)
}

pub proof fn the_offer_is_the_first(stock: Stock, theirs: Part, other: Size) {
  require theirs.values.size == stock.rules.size and other < stock.parts.size
  require can_replace(stock.rules, stock.parts[other], theirs)

  claim choose(stock.find(theirs)) is some(offer)
    and rank(stock, offer.position, theirs) <= rank(stock, other, theirs)
}

// The list has no details, so this is the customer's only word of a stand-in.
fn remarks(rules: [Rule], theirs: Part, ours: Part) -> List<Text> {
  require theirs.values.size == rules.size and ours.values.size == rules.size

  // They tell of each attribute that was skipped, each word of ours that stands in, and no more.
  claim result.size == range_list(0, rules.size).count(
    i => is_waived(rules[i], ours.values[i], theirs.values[i])
      or has_approval(rules, i, ours, theirs)
  )

  claim every i, by in rules {
    if is_waived(by, ours.values[i], theirs.values[i]) { result.has(not_checked(by)) }
  }

  claim every i, by in rules {
    if has_approval(rules, i, ours, theirs) {
      result.has(
        explain.stand_in(
          by,
          ours.values[i],
          theirs.values[i],
          :ours,
          pairing.unchecked(rules, theirs, ours),
        )
      )
    }
  }

  unchecked = pairing.unchecked(rules, theirs, ours)
  var said = List<Text>()
  for i, by in rules {
    if unchecked.has(i) {
      said.push(not_checked(by))
    } else if pairing.stands_in(rules, i, ours, theirs) {
      said.push(explain.stand_in(by, ours.values[i], theirs.values[i], :ours, unchecked))
    }
  }

  said
}

fn not_checked(by: Rule) -> Text { "{by.attribute}: not checked" }
