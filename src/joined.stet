// Reads an amount that a pattern has put together. Joining mustn't change what any cell says.
import ./notation
import ./quantity { Quantity }
import ./rule { Value }
import ./source { Segment }
import ./terms { Unreadable }

pub fn read(numeric: Quantity, written: [Segment]) -> Value {
  if written is [whole] { return numeric.read(whole.text) }

  segments = written.map(segment => Segment { ..segment, text: notation.plain(segment.text) })
  text = source.join(segments)
  measure = numeric.units.wanted.measure

  // A size of "1" and a tolerance of "1/64" aren't "1 1/64".
  apart = segments.flat_map(segment => terms.find_all(segment.text, measure))
  if apart.map(term => term.amount) != terms.find_all(text, measure).map(term => term.amount) {
    fail Unreadable { reason: "has numbers that run together when they're joined" }
  }

  numeric.read(text)
}
