// A plain model of approvals, which lists every chain and then picks the best.

pub type Word = Int where 0 <= it <= 4
pub type Need = Int where 0 <= it <= 3
pub type Needs = List<Need> where it.size <= 2

pub type Note = noisy | stiff

// Three in four of these chain, so that long chains are drawn.
pub data Drawn { word: Word, stands_for: Word, is_alone: [Bool; 2], needs: Needs, note: Note? }

pub fn Drawn.chains(self) -> Bool { @is_alone != [true, true] }

// Leaves out the approvals whose words a rules file would be refused for.
pub fn without_repeats(drawn: [Drawn]) -> List<Drawn> {
  var listed = List<Drawn>()
  for next in drawn {
    is_repeat = listed.any(other => (other.word, other.stands_for) == (next.word, next.stands_for))
    if next.word != next.stands_for and not is_repeat { listed.push(next) }
  }

  listed
}

// Lists each way of going on from `chain` that comes to no word twice.
fn extensions(listed: [Drawn], chain: [Size]) -> List<List<Size>> {
  last = listed[chain[chain.size - 1]]
  var found: List<List<Size>> = [copy chain]
  for a, next in listed {
    joins = last.chains() and next.chains() and last.stands_for == next.word
    if joins and chain.all(earlier => listed[earlier].word != next.stands_for) {
      found.extend(extensions(listed, chain + [a]))
    }
  }

  found
}

pub fn best_chain(listed: [Drawn], from: Int, to: Int, unchecked: [Int]) -> List<Size>? {
  var chains = List<List<Size>>()
  for a, first in listed {
    if first.word == from { chains.extend(extensions(listed, [a])) }
  }

  chains
    .filter(chain => listed[chain[chain.size - 1]].stands_for == to)
    .filter(chain => chain.all(a => listed[a].needs.all(need => not unchecked.has(need))))
    .min_by(chain => (chain.size, chain))
}
