// Which words may stand in for which under one rule, and by what chain of approvals.
//
// An attribute is known here by the position of its rule in the family.
part proofs/stand_ins

pub data Approval {
  word: Text,
  stands_for: Text,
  chains: Bool = false,
  needs: List<Int> = [],
  note: Text? = none,
}

pub fn Approval.is_usable(self, unchecked: [Int]) -> Bool {
  not @needs.any(need => unchecked.has(need))
}

pub spec fn has_needs_met(approval: Approval, unchecked: [Int]) -> Bool {
  every need in approval.needs { not unchecked.has(need) }
}

pub spec fn joins(before: Approval, after: Approval) -> Bool {
  before.chains and after.chains and before.stands_for == after.word
}

// The approvals at these positions lead from one word to the other, and none of their needs is
// unchecked.
pub spec fn is_usable_chain(
  approvals: [Approval],
  chain: [Int],
  from: Str,
  to: Str,
  unchecked: [Int],
) -> Bool {
  chain.size > 0
    and every k in 0..chain.size {
      0 <= chain[k] < approvals.size and has_needs_met(approvals[chain[k]], unchecked)
    }
    and approvals[chain[0]].word == from
    and approvals[chain[chain.size - 1]].stands_for == to
    and every k in 1..chain.size { joins(approvals[chain[k - 1]], approvals[chain[k]]) }
}

pub spec data Chain { positions: List<Int> }

pub spec fn is_approved(approvals: [Approval], from: Str, to: Str, unchecked: [Int]) -> Bool {
  opaque

  from != to and any chain: Chain {
    is_usable_chain(approvals, chain.positions, from, to, unchecked)
  }
}

// An approval's two words, by their numbers.
data Link { from: Size, to: Size }

// For each word, the last approval of the best chain that leads to it.
type Arrivals = List<Size?>

// Words are numbered, so that a search compares no text.
type Graph {
  approvals: List<Approval>,
  numbers: Map<Text, Size>,
  links: List<Link>,          // for each approval
  leaving: List<List<Size>>,  // for each word, the approvals that use it, as they were listed
}
  claim every word, number in @numbers {
    number < @leaving.size and every other, other_number in @numbers {
      if number == other_number { word == other }
    }
  }
  claim @links.size == @approvals.size and every a, link in @links {
    @numbers.get(@approvals[a].word) == link.from
      and @numbers.get(@approvals[a].stands_for) == link.to
      and link.from < @leaving.size
      and link.to < @leaving.size
      and @leaving[link.from].has(a)
  }
  claim every word, listed in @leaving {
    every a in listed { a < @links.size and @links[a].from == word }
  }

fn Graph.new(approvals: [Approval]) -> Graph {
  claim result.approvals == approvals

  var numbers = Map<Text, Size>()
  for approval in approvals {
    invariant every word, number in numbers {
      number < numbers.size and every other, other_number in numbers {
        if number == other_number { word == other }
      }
    }

    if not numbers.has(approval.word) { numbers[approval.word] = numbers.size }
    if not numbers.has(approval.stands_for) { numbers[approval.stands_for] = numbers.size }
  }

  links = approvals.map(approval => Link {
    from: numbers[approval.word],
    to: numbers[approval.stands_for],
  })

  var leaving = List.filled(numbers.size, List<Size>())
  for a, link in links { leaving[link.from].push(a) }
  Graph { approvals: copy approvals, numbers, links, leaving }
}

// Finds a usable approval that's a chain by itself.
fn Graph.find_direct(self, from: Size, to: Size, unchecked: [Int]) -> Size? {
  claim if result is some(a) {
    @is_direct(a, from, to, unchecked)
  } else {
    every a in 0..@links.size { not @is_direct(a, from, to, unchecked) }
  }

  @leaving[from].first_where(a => @links[a].to == to and @approvals[a].is_usable(unchecked))
}

// Follows the usable approvals that chain, and returns the one by which each word was first
// reached. Going breadth first, and in the listed order, reaches each word by its best chain.
fn Graph.follow_chains(self, from: Size, unchecked: [Int]) -> Arrivals {
  require from < @leaving.size

  claim @is_search(result, from, unchecked)

  // The search starts at `from`, to which the empty chain leads.
  proof walk_leads(self, Chain { positions: [] }, from, from, unchecked)
  var arrivals = Arrivals.filled(@leaving.size, none), queue: List<Size> = [from], done = 0
  while done < queue.size {
    invariant @can_retrace(arrivals, from, unchecked)
    invariant every word in 0..arrivals.size { is_reached(arrivals, from, word) == queue.has(word) }
    invariant every word in queue { word < arrivals.size and @leads(from, word, unchecked) }
    invariant every k in 0..done {
      every a in @leaving[queue[k]] {
        if @can_follow(a, unchecked) { is_reached(arrivals, from, @links[a].to) }
      }
    }

    word = queue[done]
    for at, a in @leaving[word] {
      invariant @can_retrace(arrivals, from, unchecked)
      invariant every w in 0..arrivals.size { is_reached(arrivals, from, w) == queue.has(w) }
      invariant every b in @leaving[word][..at] {
        if @can_follow(b, unchecked) { is_reached(arrivals, from, @links[b].to) }
      }

      to = @links[a].to
      if to == from or arrivals[to] is not none { continue }
      if @approvals[a].chains and @approvals[a].is_usable(unchecked) {
        proof leads_on(self, from, a, unchecked)
        arrivals[to] = a
        queue.push(to)
      }
    }

    done += 1
  }

  prove @is_closed(arrivals, from, unchecked)
  prove every to in 0..arrivals.size {
    if @leads(from, to, unchecked) { is_reached(arrivals, from, to) }
  } by {
    nothing_is_missed(self, arrivals, from, to, unchecked)
  }

  arrivals
}

fn Graph.trace_back(self, arrivals: Arrivals, from: Size, to: Size) -> List<Size>? {
  require to < arrivals.size

  claim every unchecked: List<Int> {
    if @can_retrace(arrivals, from, unchecked) {
      (result is not none) == is_reached(arrivals, from, to)
        and if result is some(chain) { @is_walk(chain, from, to, unchecked) }
    }
  }

  var chain = List<Size>(), word = to
  while word != from {
    invariant every unchecked: List<Int> {
      if @can_retrace(arrivals, from, unchecked) {
        is_reached(arrivals, from, word) == is_reached(arrivals, from, to)
          and (chain.size == 0 or is_reached(arrivals, from, word))
          and @is_walk(chain.reversed(), word, to, unchecked)
      }
    }

    a = try arrivals[word]
    chain.push(a)
    word = @links[a].from
  }

  chain.reverse()
  chain
}

// The same words meet again and again, so the searches from each of them are made in advance. That
// is done for each set of needs that may be unchecked, as far as there's room.
pub type StandIns {
  pub readonly needs: List<Int>,  // of all the approvals, in the rules' order
  graph: Graph,
  searches: Map<List<Int>, List<Arrivals>>,
}
  claim every approval in @graph.approvals {
    every need in approval.needs { @needs.has(need) }
  }
  claim every unchecked, saved in @searches {
    saved.size == @graph.leaving.size
      and every from, arrivals in saved { @graph.is_search(arrivals, from, unchecked) }
  }

// This bounds memory, and not what can be approved. What isn't saved is searched for when it's
// asked.
const max_saved_arrivals = 1 << 19

// `optional` lists the attributes that may be unchecked, in the rules' order.
pub fn StandIns.new(approvals: [Approval], optional: [Int] = []) -> StandIns {
  claim result.approvals() == approvals

  graph = Graph(approvals)
  needs = Set.of(approvals.flat_map(approval => approval.needs)).keys().sorted()
  words = graph.leaving.size
  room = if words == 0 { 0 } else { max_saved_arrivals / words / words }
  var searches = Map<List<Int>, List<Arrivals>>()
  for unchecked in first_subsets(optional.filter(i => needs.has(i)), room) {
    searches[unchecked] = List.filled_by(words, from => graph.follow_chains(from, unchecked))
  }

  StandIns { needs, graph, searches }
}

// Returns up to `limit` subsets, the smallest first. Each keeps the items' order.
fn first_subsets(rising: [Int], limit: Int) -> List<List<Int>> {
  var subsets: List<List<Int>> = [[]], done = 0
  while done < subsets.size < limit {
    subset = subsets[done]
    for item in rising {
      if subset.all(earlier => earlier < item) { subsets.push(subset + [item]) }
    }

    done += 1
  }

  subsets.truncate(limit)
  subsets
}

pub fn StandIns.approvals(self) -> [Approval] { @graph.approvals }

pub fn StandIns.approves(self, replacement: Str, original: Str, unchecked: [Int]) -> Bool {
  claim result == is_approved(@approvals(), replacement, original, unchecked)

  spec unmet = @needs.filter(need => unchecked.has(need))
  proof only_needs_matter(self, replacement, original, unchecked, unmet)
  proof numbers_stand_for_words(@graph, replacement, original, unmet)
  from = @graph.numbers.get(replacement) else return false
  to = @graph.numbers.get(original) else return false
  if from == to { return false }
  @graph.find_direct(from, to, unchecked) is not none
    or @with_arrivals(from, unchecked, arrivals => arrivals[to] is not none)
}

// Returns the positions of the approvals in the best usable chain, from the replacement's word
// onward. It has the fewest, and in a tie, the first that differs is the one listed earlier.
pub fn StandIns.best_chain(self, replacement: Str, original: Str, unchecked: [Int]) -> List<Size>? {
  claim (result is not none) == is_approved(@approvals(), replacement, original, unchecked)
  claim if result is some(chain) {
    is_usable_chain(@approvals(), chain, replacement, original, unchecked)
  }

  spec unmet = @needs.filter(need => unchecked.has(need))
  proof only_needs_matter(self, replacement, original, unchecked, unmet)
  proof numbers_stand_for_words(@graph, replacement, original, unmet)
  from = try @graph.numbers.get(replacement)
  to = try @graph.numbers.get(original)
  if from == to { return none }
  if @graph.find_direct(from, to, unchecked) is some(a) { return [a] }
  @with_arrivals(from, unchecked, arrivals => @graph.trace_back(arrivals, from, to))
}

fn StandIns.with_arrivals<T: Owned>(
  self,
  from: Size,
  unchecked: [Int],
  use: fn(Arrivals) -> T,
) -> T {
  unmet = @needs.filter(need => unchecked.has(need))
  if @searches.get(unmet) is some(saved) { return use(saved[from]) }
  use(@graph.follow_chains(from, unmet))
}
