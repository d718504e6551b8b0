// Which words may stand in for which under one rule, and by what chain of approvals.
//
// An attribute is known here by the position of its rule in the family.

pub data Approval {
  word: Text,
  stands_for: Text,
  chains: Bool = false,
  needs: List<Int> = [],
  note: Text? = none,
}

pub fn Approval.is_usable(self, unchecked: [Int]) -> Bool {
  not @needs.any(need => unchecked.has(need))
}

// The approvals at these positions lead from one word to the other.
pub spec fn is_chain(approvals: [Approval], chain: [Int], from: Str, to: Str) -> Bool {
  chain.size > 0
    and every a in chain { 0 <= a < approvals.size }
    and approvals[chain[0]].word == from
    and approvals[chain[chain.size - 1]].stands_for == to
    and every k in 1..chain.size {
      (before, after) = (approvals[chain[k - 1]], approvals[chain[k]])
      before.chains and after.chains and before.stands_for == after.word
    }
}

pub spec data Chain { positions: List<Int> }

// A chain leads from one word to another, and none of its needs is unchecked.
pub spec fn is_approved(approvals: [Approval], from: Str, to: Str, unchecked: [Int]) -> Bool {
  from != to and any chain: Chain {
    is_chain(approvals, chain.positions, from, to) and every a in chain.positions {
      every need in approvals[a].needs { not unchecked.has(need) }
    }
  }
}

// An approval's two words, by their numbers.
data Link { from: Size, to: Size }

// For each word, the last approval of the best chain that leads to it.
type Arrivals = List<Size?>

// Words are numbered, so that a search compares no text.
type Graph {
  approvals: List<Approval>,
  numbers: Map<Text, Size>,
  links: List<Link>,          // for each approval
  leaving: List<List<Size>>,  // for each word, the approvals that use it, as they were listed
}

fn Graph.new(approvals: [Approval]) -> Graph {
  var numbers = Map<Text, Size>()
  for approval in approvals {
    if not numbers.has(approval.word) { numbers[approval.word] = numbers.size }
    if not numbers.has(approval.stands_for) { numbers[approval.stands_for] = numbers.size }
  }

  links = approvals.map(approval => Link {
    from: numbers[approval.word],
    to: numbers[approval.stands_for],
  })

  var leaving = List.filled(numbers.size, List<Size>())
  for a, link in links { leaving[link.from].push(a) }
  Graph { approvals: copy approvals, numbers, links, leaving }
}

// Finds a usable approval that's a chain by itself.
fn Graph.find_direct(self, from: Size, to: Size, unchecked: [Int]) -> Size? {
  @leaving[from].first_where(a => @links[a].to == to and @approvals[a].is_usable(unchecked))
}

// Follows the usable approvals that chain, and returns the one by which each word was first
// reached. Going breadth first, and in the listed order, reaches each word by its best chain.
fn Graph.follow_chains(self, from: Size, unchecked: [Int]) -> Arrivals {
  var arrivals = Arrivals.filled(@leaving.size, none), queue: List<Size> = [from], done = 0
  while done < queue.size {
    word = queue[done]
    for a in @leaving[word] {
      to = @links[a].to
      if to == from or arrivals[to] is not none { continue }
      if @approvals[a].chains and @approvals[a].is_usable(unchecked) {
        arrivals[to] = a
        queue.push(to)
      }
    }

    done += 1
  }

  arrivals
}

fn Graph.trace_back(self, arrivals: Arrivals, from: Size, to: Size) -> List<Size>? {
  var chain = List<Size>(), word = to
  while word != from {
    a = try arrivals[word]
    chain.push(a)
    word = @links[a].from
  }

  chain.reverse()
  chain
}

// The same words meet again and again, so the searches from each of them are made in advance. That
// is done for each set of needs that may be unchecked, as far as there's room.
pub type StandIns {
  pub readonly needs: List<Int>,  // of all the approvals, in the rules' order
  graph: Graph,
  searches: Map<List<Int>, List<Arrivals>>,
}

// This bounds memory, and not what can be approved. What isn't saved is searched for when it's
// asked.
const max_saved_arrivals = 1 << 19

// `optional` lists the attributes that may be unchecked, in the rules' order.
pub fn StandIns.new(approvals: [Approval], optional: [Int] = []) -> StandIns {
  graph = Graph(approvals)
  needs = Set.of(approvals.flat_map(approval => approval.needs)).keys().sorted()
  words = graph.leaving.size
  room = if words == 0 { 0 } else { max_saved_arrivals / words / words }
  var searches = Map<List<Int>, List<Arrivals>>()
  for unchecked in first_subsets(optional.filter(i => needs.has(i)), room) {
    searches[unchecked] = List.filled_by(words, from => graph.follow_chains(from, unchecked))
  }

  StandIns { needs, graph, searches }
}

// Returns up to `limit` subsets, the smallest first. Each keeps the items' order.
fn first_subsets(rising: [Int], limit: Int) -> List<List<Int>> {
  var subsets: List<List<Int>> = [[]], done = 0
  while done < subsets.size < limit {
    subset = subsets[done]
    for item in rising {
      if subset.all(earlier => earlier < item) { subsets.push(subset + [item]) }
    }

    done += 1
  }

  subsets.truncate(limit)
  subsets
}

pub fn StandIns.approvals(self) -> [Approval] { @graph.approvals }

pub fn StandIns.approves(self, replacement: Str, original: Str, unchecked: [Int]) -> Bool {
  claim result == is_approved(@approvals(), replacement, original, unchecked)

  from = @graph.numbers.get(replacement) else return false
  to = @graph.numbers.get(original) else return false
  if from == to { return false }
  @graph.find_direct(from, to, unchecked) is not none
    or @with_arrivals(from, unchecked, arrivals => arrivals[to] is not none)
}

// Returns the positions of the approvals in the best usable chain, from the replacement's word
// onward. It has the fewest, and in a tie, the first that differs is the one listed earlier.
pub fn StandIns.best_chain(self, replacement: Str, original: Str, unchecked: [Int]) -> List<Size>? {
  from = try @graph.numbers.get(replacement)
  to = try @graph.numbers.get(original)
  if from == to { return none }
  if @graph.find_direct(from, to, unchecked) is some(a) { return [a] }
  @with_arrivals(from, unchecked, arrivals => @graph.trace_back(arrivals, from, to))
}

fn StandIns.with_arrivals<T: Owned>(
  self,
  from: Size,
  unchecked: [Int],
  use: fn(Arrivals) -> T,
) -> T {
  unmet = @needs.filter(need => unchecked.has(need))
  if @searches.get(unmet) is some(saved) { return use(saved[from]) }
  use(@graph.follow_chains(from, unmet))
}
