// Which words may stand in for which under one rule, and by what chain of approvals.
//
// An attribute is known here by the position of its rule in the family.

pub data Approval {
  word: Text,
  stands_for: Text,
  chains: Bool = false,
  needs: List<Int> = [],
  note: Text? = none,
}

pub fn Approval.is_usable(self, unchecked: [Int]) -> Bool {
  not @needs.any(need => unchecked.has(need))
}

// The approvals at these positions lead from one word to the other.
pub spec fn is_chain(approvals: [Approval], chain: [Int], from: Str, to: Str) -> Bool {
  chain.size > 0
    and every a in chain { 0 <= a < approvals.size }
    and approvals[chain[0]].word == from
    and approvals[chain[chain.size - 1]].stands_for == to
    and every k in 1..chain.size {
      (before, after) = (approvals[chain[k - 1]], approvals[chain[k]])
      before.chains and after.chains and before.stands_for == after.word
    }
}

pub spec data Chain { positions: List<Int> }

// A chain leads from one word to another, and none of its needs is unchecked.
pub spec fn is_approved(approvals: [Approval], from: Str, to: Str, unchecked: [Int]) -> Bool {
  from != to and any chain: Chain {
    is_chain(approvals, chain.positions, from, to) and every a in chain.positions {
      every need in approvals[a].needs { not unchecked.has(need) }
    }
  }
}

// An approval's two words, by their numbers.
data Link { from: Size, to: Size }

// Words are numbered, so that a search compares no text.
pub type StandIns {
  pub readonly approvals: List<Approval>,
  numbers: Map<Text, Size>,
  links: List<Link>,          // for each approval
  leaving: List<List<Size>>,  // for each word, the approvals that use it, as they were listed
}

pub fn StandIns.new(approvals: [Approval]) -> StandIns {
  var numbers = Map<Text, Size>()
  for approval in approvals {
    if not numbers.has(approval.word) { numbers[approval.word] = numbers.size }
    if not numbers.has(approval.stands_for) { numbers[approval.stands_for] = numbers.size }
  }

  links = approvals.map(approval => Link {
    from: numbers[approval.word],
    to: numbers[approval.stands_for],
  })

  var leaving = List.filled(numbers.size, List<Size>())
  for a, link in links { leaving[link.from].push(a) }
  StandIns { approvals: copy approvals, numbers, links, leaving }
}

// Returns the positions of the approvals in the best usable chain, from the replacement's word
// onward. It has the fewest, and in a tie, the first that differs is the one listed earlier.
pub fn StandIns.best_chain(self, replacement: Str, original: Str, unchecked: [Int]) -> List<Size>? {
  from = try @numbers.get(replacement)
  to = try @numbers.get(original)
  if from == to { return none }
  for a in @leaving[from] {
    if @links[a].to == to and @approvals[a].is_usable(unchecked) { return [a] }
  }

  arrivals = @follow_chains(from, unchecked)
  var chain = List<Size>(), word = to
  while word != from {
    a = try arrivals[word]
    chain.push(a)
    word = @links[a].from
  }

  chain.reverse()
  chain
}

// Follows the usable approvals that chain, and returns the one by which each word was first
// reached. Going breadth first, and in the listed order, reaches each word by its best chain.
fn StandIns.follow_chains(self, from: Size, unchecked: [Int]) -> List<Size?> {
  var arrivals = List<Size?>.filled(@leaving.size, none), queue: List<Size> = [from], done = 0
  while done < queue.size {
    word = queue[done]
    for a in @leaving[word] {
      to = @links[a].to
      if to == from or arrivals[to] is not none { continue }
      if @approvals[a].chains and @approvals[a].is_usable(unchecked) {
        arrivals[to] = a
        queue.push(to)
      }
    }

    done += 1
  }

  arrivals
}
