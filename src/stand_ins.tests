import ./approval_model { Drawn, Need }

fn chained(word: Str, stands_for: Str, needs: [Int] = []) -> Approval {
  Approval { word, stands_for, chains: true, needs: copy needs }
}

test "approvals chain in their own direction, and only if each of them says so" {
  alone = Approval { word: "Z", stands_for: "open" }
  closures = StandIns([chained("ZZ", "Z"), chained("2RS", "ZZ"), alone])
  expect closures.best_chain("2RS", "Z", []) == [1, 0]
  expect closures.best_chain("Z", "open", []) == [2]
  expect closures.best_chain("Z", "2RS", []) is none
  expect closures.best_chain("ZZ", "open", []) is none
  expect closures.best_chain("2rs", "Z", []) is none
}

test "a tie goes by the first approval that differs, and an unchecked need forces a detour" {
  materials = StandIns([
    chained("HNBR", "NBR"),
    chained("FKM", "ACM", [0]),
    chained("FKM", "HNBR", [1]),
    chained("ACM", "NBR"),
  ])
  expect materials.best_chain("FKM", "NBR", []) == [1, 3]
  expect materials.best_chain("FKM", "NBR", [0]) == [2, 0]
  expect materials.best_chain("FKM", "NBR", [0, 1]) is none
}

test "an approval that joins nothing doesn't hide a chain through its word" {
  alone = Approval { word: "a", stands_for: "c" }
  words = StandIns([alone, chained("a", "b"), chained("b", "c"), chained("c", "d")])
  expect words.best_chain("a", "c", []) == [0]
  expect words.best_chain("a", "d", []) == [1, 2, 3]
}

test "a long loop leads to every word but its own" {
  ring = StandIns(List.filled_by(1000, i => chained("w{i}", "w{(i + 1) % 1000}")))
  expect ring.best_chain("w1", "w0", [])?.size == 999
  expect ring.best_chain("w1", "w1", []) is none
}

test "the best chain is the one found by trying them all" (
  drawn: List<Drawn>,
  unchecked: List<Need>,
) {
  // No search is saved for the last of the four needs.
  listed = approval_model.without_repeats(drawn)
  words = StandIns(
    listed.map(approval => Approval {
      word: "w{approval.word}",
      stands_for: "w{approval.stands_for}",
      chains: approval.chains(),
      needs: approval.needs.map(need => Int(need)),
    }),
    optional: [0, 1, 2],
  )

  skipped = unchecked.first_items(2).map(need => Int(need))
  for from in 0..5 {
    for to in 0..5 {
      best = approval_model.best_chain(listed, from, to, skipped)
      expect words.best_chain("w{from}", "w{to}", skipped) == best
      expect words.approves("w{from}", "w{to}", skipped) == (best is not none)
    }
  }
}

test "only so many searches are saved, however many needs there are" {
  needs = List.filled_by(100, i => i)
  ring = StandIns(needs.map(i => chained("w{i}", "w{(i + 1) % 100}", [i])), optional: needs)
  expect ring.searches.size == max_saved_arrivals / (100 * 100)
  for need in needs {
    expect ring.approves("w10", "w90", [need]) == not (10 <= need < 90)
  }
}
