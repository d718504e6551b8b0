// The list that --offers gives.
import csv
import server/scenarios { CommandResult, read_file, run_command }
import ./inputs {
  Inputs, Maker, bore_rule, by_family, input_options, offers_header, optional_speed, seals,
}

with scenarios

const size_rule = `{"attribute": "size", "must": "equal"}`

const bearing_rules = `
  {"attribute": "size", "must": "equal"},
  {"attribute": "closure", "must": "equal"},
  {"attribute": "load", "must": "meet_or_exceed", "unit": "kN"}
  `

test "each of their parts is offered the first that the report lists for it" {
  theirs = Maker("no,size,closure,load\nT3,6205,ZZ,14\nT1,6205,ZZ,12\nT2,6206,ZZ,19\n")
  ours = Maker("""
    no,size,closure,load
    K9,6205,ZZ,16
    K5,6205,ZZ,14
    K2,6205,ZZ,14
    K7,6206,ZZ,18
    K8,6206,ZZ,20
    """)
  run = Inputs(theirs, ours, bearing_rules).run("--offers")
  expect run.exit_code == 0
  expect run.stdout == offers_header + """
    T3,K5,equivalent,
    T1,K9,ours_replaces_theirs,
    T2,K8,ours_replaces_theirs,

    """
}

test "a weaker part or a near miss is no offer, but the summary counts it" {
  limit = each("", "--max-blockers 0", "--max-blockers 3")
  theirs = Maker("""
    no,size,closure,load
    T1,6205,ZZ,15
    T2,6205,open,14
    T3,6310,open,60
    T4,6205,ZZ,N/A
    T5,6205,ZZ,13
    """)
  ours = Maker("no,size,closure,load\nK1,6205,ZZ,14\n")
  inputs = Inputs(theirs, ours, bearing_rules)
  expect inputs.run("{limit} --offers") == CommandResult {
    stdout: offers_header + """
      T1,,no_offer,
      T2,,no_offer,
      T3,,no_offer,
      T4,,no_offer,
      T5,K1,ours_replaces_theirs,

      """,
    stderr: inputs.run(limit).stderr,
  }
}

test "an unreadable part or one with no rules gets no offer, and the same warnings" {
  their_rows = """
    no,family,bore
    T1,seal,1 +0/-.0005
    T2,seal,1 +0/-.0004
    T3,seal,1 +0/-.0003
    T4,seal,wide
    T5,belt,1 +0/-.0005
    """
  our_rows = """
    no,family,bore
    K1,seal,25.4 0/-0.013
    K2,seal,25.4 0/-0.010
    K3,seal,25.4 0/-0.0127
    """
  theirs = Maker(their_rows, `"bore": {"column": "bore", "unit": "in"}`, settings: by_family)
  inputs = Inputs(theirs, Maker(our_rows, settings: by_family), bore_rule)
  full = inputs.run()
  expect full.stderr.contains("wide") and full.stderr.contains("belt")
  expect inputs.run("--offers") == CommandResult {
    exit_code: 1,
    stdout: offers_header + """
      T1,K3,equivalent,
      T2,K2,ours_replaces_theirs,
      T3,,no_offer,
      T4,,no_offer,
      T5,,no_offer,

      """,
    stderr: full.stderr,
  }
}

test "a customer with no parts gets just the list's header" {
  theirs = Maker("no,size,closure,load\n")
  ours = Maker("no,size,closure,load\nK1,6205,ZZ,14\n")
  run = Inputs(theirs, ours, bearing_rules).run("--offers")
  expect run.exit_code == 0 and run.stdout == offers_header
}

test "an offer's remarks name what wasn't checked, in the rules' order" {
  theirs =
    Maker("no,size,cage,speed\nT1,6205,,\nT2,6205,steel,9000\nT3,6206,brass,7000\nT4,6207,,5000\n")
  ours = Maker("no,size,cage,speed\nK1,6205,steel,9000\nK2,6206,,8000\n")
  cage_rule = `{"attribute": "cage", "must": "equal", "required": false}`
  run = Inputs(theirs, ours, "{size_rule}, {optional_speed}, {cage_rule}").run("--offers")
  expect run.exit_code == 0
  expect run.stdout == offers_header + """
    T1,K1,equivalent,speed: not checked | cage: not checked
    T2,K1,equivalent,
    T3,K2,ours_replaces_theirs,cage: not checked
    T4,,no_offer,

    """
}

test "an offer that rests on a stand-in says so, with its notes" {
  theirs = Maker("""
    no,size,speed,closure,cage
    T1,6205,9000,Z,steel
    T2,6205,,2RS1,
    T3,6205,,Z,steel
    T4,6205,9000,2RS,steel
    """)
  ours = Maker("no,size,speed,closure,cage\nK1,6205,9000,2RS,steel\n")
  other_rules = `
    {"attribute": "closure", "must": "equal", "stand_ins": [
      {"use": "ZZ", "for": "Z", "chains": true, "note": "two shields"},
      {"use": "2RS", "for": "ZZ", "chains": true, "needs": ["speed"], "note": "more friction"},
      {"use": "2RS", "for": "2RS1"},
      {"use": "2RS1", "for": "2RS", "note": "not for the customer"}]},
    {"attribute": "cage", "must": "equal", "required": false}
    `
  run = Inputs(theirs, ours, "{size_rule}, {optional_speed}, {other_rules}").run("--offers")
  expect run.exit_code == 0
  expect run.stdout == offers_header + """
    T1,K1,ours_replaces_theirs,closure: ours (2RS) stands in for theirs (Z) [more friction] [two shields]
    T2,K1,equivalent,speed: not checked | closure: ours (2RS) stands in for theirs (2RS1) | cage: not checked
    T3,,no_offer,
    T4,K1,equivalent,

    """
}

test "an offer gives the notes of the chain that it rests on, and not of a shorter one" {
  theirs = Maker("no,material,speed\nT1,NBR,3000\nT2,NBR,\n")
  ours = Maker("no,material,speed\nK1,FKM,4000\n")
  material_rule = `
    {"attribute": "material", "must": "equal", "stand_ins": [
      {"use": "FKM", "for": "NBR", "needs": ["speed"], "note": "direct"},
      {"use": "FKM", "for": "HNBR", "chains": true, "note": "to HNBR"},
      {"use": "HNBR", "for": "NBR", "chains": true}]}
    `
  run = Inputs(theirs, ours, "{material_rule}, {optional_speed}").run("--offers")
  expect run.stdout == offers_header + """
    T1,K1,ours_replaces_theirs,material: ours (FKM) stands in for theirs (NBR) [direct]
    T2,K1,ours_replaces_theirs,material: ours (FKM) stands in for theirs (NBR) [to HNBR] | speed: not checked

    """
}

test "with --exact-words, no offer rests on a stand-in" {
  theirs = Maker("no,size,closure\nT1,6205,Z\nT2,6205,ZZ\n")
  ours = Maker("no,size,closure\nK1,6205,ZZ\n")
  closure_rule =
    `{"attribute": "closure", "must": "equal", "stand_ins": [{"use": "ZZ", "for": "Z"}]}`
  run = Inputs(theirs, ours, "{size_rule}, {closure_rule}").run("--exact-words --offers")
  expect run.exit_code == 0
  expect run.stdout == offers_header + "T1,,no_offer,\nT2,K1,equivalent,\n"
}

test "the list is saved by --out, with its cells quoted and safe for a spreadsheet" {
  inputs = seals(`"T,1",1 ±0.001,5 bar,` + "\n=cmd(),2,1,red", "@sum,25.4 ±0.0254,5,red")
  inputs.on_machine(() => {
    expect run_command("{input_options} --offers -o x.csv").stdout == ""
    expect csv.rows(read_file("x.csv") else panic("it was just saved"), ',')[1..]
      == [["T,1", "'@sum", "equivalent", "color: not checked"], ["'=cmd()", "", "no_offer", ""]]
  })
}
