import ./helpers { range, rated, single }
import ./rule { Demand }

fn why(demand: Demand, ours: Value, theirs: Value, side: Side = :ours) -> Text {
  explain(Rule { attribute: "a", demand, unit: :bar }, ours, theirs, side)
}

test "a gap in the data is laid at the right door, in the same words both ways" {
  side = each(Side.all)
  expect why(:equal, :missing, single("1"), side) == "a: missing from ours"
  expect why(:equal, :missing, :missing, side) == "a: missing from both"
  expect why(:equal, :missing, :unreadable, side) == "a: unreadable in theirs"
  expect why(:cover, range("1", "2"), single("1"), side) == "a: no tolerance or range in theirs"
  expect why(:not_exceed, single("1"), rated([(20, 1)]), side) == "a: no temperature given in ours"
  expect why(:equal, :word("FKM"), :word("NBR"), side) == "a: ours is FKM and theirs is NBR"
}

test "both values are shown, to as many places as it takes" {
  expect why(:fit_within, range("1", "2.00000001"), range("1", "2"))
    == "a: ours (1 to 2.00000001 bar) isn't within theirs (1 to 2 bar)"
  expect why(:cover, range("0", "3"), range("1", "2"), :theirs)
    == "a: theirs (1 to 2 bar) doesn't cover ours (0 to 3 bar)"
  expect why(:meet_or_exceed, single("5"), single("6")) == "a: ours (5 bar) is below theirs (6 bar)"
}

test "a plain number is shown with no unit" {
  hardness = Rule { attribute: "a", demand: :equal, unit: :number }
  expect explain(hardness, single("70"), single("80"), :ours) == "a: ours is 70 and theirs is 80"
}

test "a rating's temperature is named" {
  falling = rated([(20, 10), (100, 2)])
  level = rated([(20, 5), (80, 5)])
  expect why(:meet_or_exceed, falling, level) == "a: at 80 C ours (4 bar) is below theirs (5 bar)"
  expect why(:not_exceed, falling, level) == "a: at 20 C ours (10 bar) is above theirs (5 bar)"
  expect why(:meet_or_exceed, falling, level, :theirs)
    == "a: no rating for all of 20 to 100 C in theirs"
}
