// Why a search over numbered words finds just the chains that `is_approved` describes.
part of stand_ins

spec fn Graph.can_follow(self, a: Int, unchecked: [Int]) -> Bool {
  0 <= a < @approvals.size and @approvals[a].chains and has_needs_met(@approvals[a], unchecked)
}

// A chain of the approvals that join, which may be empty.
spec fn Graph.is_walk(self, walk: [Int], from: Int, to: Int, unchecked: [Int]) -> Bool {
  if walk.size == 0 { return from == to }
  every k in 0..walk.size { @can_follow(walk[k], unchecked) }
    and @links[walk[0]].from == from
    and @links[walk[walk.size - 1]].to == to
    and every k in 1..walk.size { @links[walk[k - 1]].to == @links[walk[k]].from }
}

spec fn Graph.leads(self, from: Int, to: Int, unchecked: [Int]) -> Bool {
  opaque

  any walk: Chain { @is_walk(walk.positions, from, to, unchecked) }
}

spec fn is_reached(arrivals: Arrivals, from: Int, word: Int) -> Bool {
  0 <= word < arrivals.size and (word == from or arrivals[word] is not none)
}

// Each arrival is by an approval that can be followed, from a word that was reached.
spec fn Graph.can_retrace(self, arrivals: Arrivals, from: Int, unchecked: [Int]) -> Bool {
  arrivals.size == @leaving.size and every word in 0..arrivals.size {
    if arrivals[word] is some(a) {
      @can_follow(a, unchecked)
        and @links[a].to == word
        and is_reached(arrivals, from, @links[a].from)
    }
  }
}

spec fn Graph.is_search(self, arrivals: Arrivals, from: Int, unchecked: [Int]) -> Bool {
  @can_retrace(arrivals, from, unchecked) and every word in 0..arrivals.size {
    is_reached(arrivals, from, word) == @leads(from, word, unchecked)
  }
}

proof fn walk_leads(graph: Graph, walk: Chain, from: Int, to: Int, unchecked: [Int]) {
  require graph.is_walk(walk.positions, from, to, unchecked)

  claim graph.leads(from, to, unchecked)
}

proof fn leads_on(graph: Graph, from: Int, a: Int, unchecked: [Int]) {
  require graph.can_follow(a, unchecked) and graph.leads(from, graph.links[a].from, unchecked)

  claim graph.leads(from, graph.links[a].to, unchecked)

  prove every walk: Chain {
    if graph.is_walk(walk.positions, from, graph.links[a].from, unchecked) {
      graph.leads(from, graph.links[a].to, unchecked)
    }
  } by {
    walk_leads(graph, Chain { positions: walk.positions + [a] }, from, graph.links[a].to, unchecked)
  }
}

// No approval that can be followed leads out of the words that were reached.
spec fn Graph.is_closed(self, arrivals: Arrivals, from: Int, unchecked: [Int]) -> Bool {
  is_reached(arrivals, from, from) and every a in 0..@links.size {
    if @can_follow(a, unchecked) and is_reached(arrivals, from, @links[a].from) {
      is_reached(arrivals, from, @links[a].to)
    }
  }
}

proof fn walk_stays_inside(
  graph: Graph,
  arrivals: Arrivals,
  walk: [Int],
  from: Int,
  to: Int,
  unchecked: [Int],
) {
  require graph.is_closed(arrivals, from, unchecked) and graph.is_walk(walk, from, to, unchecked)

  claim is_reached(arrivals, from, to)

  if walk.last() is some(a) {
    walk_stays_inside(graph, arrivals, walk[..walk.size - 1], from, graph.links[a].from, unchecked)
  }
}

proof fn nothing_is_missed(graph: Graph, arrivals: Arrivals, from: Int, to: Int, unchecked: [Int]) {
  require graph.is_closed(arrivals, from, unchecked)

  claim if graph.leads(from, to, unchecked) { is_reached(arrivals, from, to) }

  prove every walk: Chain {
    if graph.is_walk(walk.positions, from, to, unchecked) { is_reached(arrivals, from, to) }
  } by {
    walk_stays_inside(graph, arrivals, walk.positions, from, to, unchecked)
  }
}

spec fn Graph.is_direct(self, a: Int, from: Int, to: Int, unchecked: [Int]) -> Bool {
  0 <= a < @links.size
    and @links[a].from == from
    and @links[a].to == to
    and has_needs_met(@approvals[a], unchecked)
}

spec fn Graph.connects(self, replacement: Str, original: Str, unchecked: [Int]) -> Bool {
  from = @numbers.get(replacement) else return false
  to = @numbers.get(original) else return false
  from != to
    and (@leads(from, to, unchecked)
      or any a in 0..@links.size { @is_direct(a, from, to, unchecked) })
}

proof fn chain_approves(approvals: [Approval], chain: Chain, from: Str, to: Str, unchecked: [Int]) {
  require from != to and is_usable_chain(approvals, chain.positions, from, to, unchecked)

  claim is_approved(approvals, from, to, unchecked)
}

proof fn walk_is_chain(
  graph: Graph,
  walk: [Int],
  replacement: Str,
  original: Str,
  unchecked: [Int],
) {
  require graph.numbers.has(replacement) and graph.numbers.has(original) and replacement != original
  require graph.is_walk(walk, graph.numbers[replacement], graph.numbers[original], unchecked)

  claim is_usable_chain(graph.approvals, walk, replacement, original, unchecked)
}

proof fn chain_connects(
  graph: Graph,
  chain: Chain,
  replacement: Str,
  original: Str,
  unchecked: [Int],
) {
  require replacement != original
  require is_usable_chain(graph.approvals, chain.positions, replacement, original, unchecked)

  claim graph.connects(replacement, original, unchecked)

  from = graph.numbers[replacement]
  to = graph.numbers[original]

  // A chain of one is a direct approval, and in a longer one, every approval joins.
  if chain.positions.size > 1 { walk_leads(graph, chain, from, to, unchecked) }
}

proof fn numbers_stand_for_words(graph: Graph, replacement: Str, original: Str, unchecked: [Int]) {
  claim is_approved(graph.approvals, replacement, original, unchecked)
    == graph.connects(replacement, original, unchecked)

  prove every chain: Chain {
    if replacement != original
        and is_usable_chain(graph.approvals, chain.positions, replacement, original, unchecked) {
      graph.connects(replacement, original, unchecked)
    }
  } by {
    chain_connects(graph, chain, replacement, original, unchecked)
  }

  if graph.connects(replacement, original, unchecked) {
    from = graph.numbers[replacement]
    to = graph.numbers[original]
    prove every a in 0..graph.links.size {
      if graph.is_direct(a, from, to, unchecked) {
        is_approved(graph.approvals, replacement, original, unchecked)
      }
    } by {
      chain_approves(graph.approvals, Chain { positions: [a] }, replacement, original, unchecked)
    }

    prove every walk: Chain {
      if graph.is_walk(walk.positions, from, to, unchecked) {
        is_approved(graph.approvals, replacement, original, unchecked)
      }
    } by {
      walk_is_chain(graph, walk.positions, replacement, original, unchecked)
      chain_approves(graph.approvals, walk, replacement, original, unchecked)
    }
  }
}

// Only the attributes that some approval needs make a difference.
pub proof fn only_needs_matter(
  words: StandIns,
  from: Str,
  to: Str,
  unchecked: [Int],
  other: [Int],
) {
  require every need in words.needs { unchecked.has(need) == other.has(need) }

  claim is_approved(words.approvals(), from, to, unchecked)
    == is_approved(words.approvals(), from, to, other)

  prove every chain: Chain {
    is_usable_chain(words.approvals(), chain.positions, from, to, unchecked)
      == is_usable_chain(words.approvals(), chain.positions, from, to, other)
  }
}
