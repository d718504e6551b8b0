// Words that stand in for others, as the report tells of them, and --exact-words.
import server/scenarios { CommandResult }
import ./inputs { Inputs, Maker, by_family, header, optional_speed }

with scenarios

test "an approved word stands in one way, after synonyms, and only in its family" {
  theirs = Maker(
    "no,family,material\nT1,seal,Buna-N\nT2,seal,HNBR\nT3,seal,TBD\nT4,seal,nbr\nT5,bearing,NBR\n",
    `"material": {"column": "material", "synonyms": {"Buna-N": "NBR"}}`,
    settings: by_family,
  )
  ours =
    Maker("no,family,material\nK1,seal,HNBR\nK2,seal,NBR\nK3,bearing,HNBR\n", settings: by_family)
  rules = `
    {"seal": [{"attribute": "material", "must": "equal", "stand_ins": [
       {"use": "HNBR", "for": "NBR", "note": "costs more"}]}],
     "bearing": [{"attribute": "material", "must": "equal"}]}
    `
  run = Inputs { theirs, ours, rules }.run()
  expect run.exit_code == 0
  expect run.stdout == header + """
    T1,K2,equivalent,,,,
    T1,K1,ours_replaces_theirs,,material,,material: ours (HNBR) stands in for theirs (NBR) [costs more] | material: ours is HNBR and theirs is NBR
    T2,K1,equivalent,,,,
    T2,K2,theirs_replaces_ours,material,,,material: ours is NBR and theirs is HNBR | material: theirs (HNBR) stands in for ours (NBR) [costs more]
    T3,K1,near_miss,material,material,,material: missing from theirs
    T3,K2,near_miss,material,material,,material: missing from theirs
    T4,K1,near_miss,material,material,,material: ours is HNBR and theirs is nbr
    T4,K2,near_miss,material,material,,material: ours is NBR and theirs is nbr
    T5,K3,near_miss,material,material,,material: ours is HNBR and theirs is NBR

    """
}

test "approvals join into chains and loops, and each note is given once" {
  theirs = Maker("no,grade\nT1,P0\nT2,EMQ\nT3,ABEC3\n")
  ours = Maker("no,grade\nK1,P4\nK2,P6\nK3,P0\n")
  grade_rule = `
    {"attribute": "grade", "must": "equal", "stand_ins": [
      {"use": "P6", "for": "P0", "chains": true, "note": "tighter"},
      {"use": "P5", "for": "P6", "chains": true, "note": "precision"},
      {"use": "P4", "for": "P5", "chains": true, "note": "tighter"},
      {"use": "P0", "for": "EMQ"},
      {"use": "ABEC3", "for": "P6", "chains": true},
      {"use": "P6", "for": "ABEC3", "chains": true}]}
    `
  run = Inputs(theirs, ours, grade_rule).run("--max-blockers 0")
  expect run.exit_code == 0
  expect run.stdout == header + """
    T1,K3,equivalent,,,,
    T1,K1,ours_replaces_theirs,,grade,,grade: ours (P4) stands in for theirs (P0) [tighter] [precision]
    T1,K2,ours_replaces_theirs,,grade,,grade: ours (P6) stands in for theirs (P0) [tighter]
    T2,K3,ours_replaces_theirs,,grade,,grade: ours (P0) stands in for theirs (EMQ)
    T3,K2,equivalent,,,,grade: ours (P6) stands in for theirs (ABEC3) | grade: theirs (ABEC3) stands in for ours (P6)
    T3,K1,ours_replaces_theirs,,grade,,grade: ours (P4) stands in for theirs (ABEC3) [tighter] [precision]
    T3,K3,theirs_replaces_ours,grade,,,grade: theirs (ABEC3) stands in for ours (P0) [tighter]

    """
}

test "an unchecked need blocks the word, and one that fails blocks by itself" {
  theirs = Maker("no,closure,speed\nT1,Z,8000\nT2,Z,N/A\nT3,ZZ,12000\nT4,ZZ,fast\n")
  ours = Maker("no,closure,speed\nK1,2RS,9000\n")
  closure_rule = `
    {"attribute": "closure", "must": "equal", "stand_ins": [
      {"use": "ZZ", "for": "Z", "chains": true},
      {"use": "2RS", "for": "ZZ", "chains": true, "needs": ["speed"], "note": "more friction"}]}
    `
  run = Inputs(theirs, ours, "{closure_rule}, {optional_speed}").run()
  expect run.exit_code == 1 and run.stderr.contains("T4")
  expect run.stdout == header + """
    T1,K1,ours_replaces_theirs,,closure | speed,,closure: ours (2RS) stands in for theirs (Z) [more friction]
    T2,K1,near_miss,closure,closure,speed,closure: ours (2RS) can't stand in for theirs (Z) without speed | closure: ours is 2RS and theirs is Z
    T3,K1,near_miss,speed,closure,,closure: ours (2RS) stands in for theirs (ZZ) [more friction] | speed: ours (9000 rpm) is below theirs (12000 rpm) | closure: ours is 2RS and theirs is ZZ
    T4,K1,near_miss,speed,closure | speed,,closure: ours (2RS) stands in for theirs (ZZ) [more friction] | speed: unreadable in theirs

    """
}

test "the notes are the best usable chain's, and what's lacking is the best chain's" {
  theirs = Maker("no,material,speed,pressure\nT1,NBR,3000,2\nT2,NBR,3000,\nT3,NBR,,2\nT4,NBR,,\n")
  ours = Maker("no,material,speed,pressure\nK1,FKM,4000,3\n")
  other_rules = `
    {"attribute": "material", "must": "equal", "stand_ins": [
      {"use": "HNBR", "for": "NBR", "chains": true, "note": "from HNBR"},
      {"use": "FKM", "for": "ACM", "chains": true, "needs": ["speed"], "note": "to ACM"},
      {"use": "FKM", "for": "HNBR", "chains": true, "needs": ["pressure"], "note": "to HNBR"},
      {"use": "ACM", "for": "NBR", "chains": true, "note": "from ACM"},
      {"use": "FKM", "for": "NBR", "needs": ["pressure", "speed"], "note": "direct"}]},
    {"attribute": "pressure", "must": "meet_or_exceed", "unit": "bar", "required": false}
    `
  run = Inputs(theirs, ours, "{optional_speed}, {other_rules}").run()
  expect run.exit_code == 0
  expect run.stdout == header + """
    T1,K1,ours_replaces_theirs,,speed | material | pressure,,material: ours (FKM) stands in for theirs (NBR) [direct]
    T2,K1,ours_replaces_theirs,,speed | material,pressure,material: ours (FKM) stands in for theirs (NBR) [to ACM] [from ACM]
    T3,K1,ours_replaces_theirs,,material | pressure,speed,material: ours (FKM) stands in for theirs (NBR) [to HNBR] [from HNBR]
    T4,K1,near_miss,material,material,speed | pressure,material: ours (FKM) can't stand in for theirs (NBR) without speed and pressure | material: ours is FKM and theirs is NBR

    """
}

// Ours differ from theirs in material, lip or pressure.
fn six_seals() -> Inputs {
  theirs = Maker("no,material,pressure,lip\nT1,NBR,2,single\n")
  ours = Maker("""
    no,material,pressure,lip
    K1,HNBR,2,double
    K2,HNBR,1,double
    K3,NBR,2,double
    K4,HNBR,2,single
    K5,NBR,3,single
    K6,EPDM,2,single
    """)
  seal_rules = `
    {"attribute": "material", "must": "equal", "stand_ins": [{"use": "HNBR", "for": "NBR"}]},
    {"attribute": "pressure", "must": "meet_or_exceed", "unit": "bar"},
    {"attribute": "lip", "must": "equal", "stand_ins": [
      {"use": "double", "for": "single", "note": "dust lip"}]}
    `
  Inputs(theirs, ours, seal_rules)
}

test "within a relation, the rows with the fewest stand-ins come first" {
  run = six_seals().run()
  expect run.exit_code == 0
  expect run.stdout == header + """
    T1,K5,ours_replaces_theirs,,pressure,,pressure: theirs (2 bar) is below ours (3 bar)
    T1,K3,ours_replaces_theirs,,lip,,lip: ours (double) stands in for theirs (single) [dust lip] | lip: ours is double and theirs is single
    T1,K4,ours_replaces_theirs,,material,,material: ours (HNBR) stands in for theirs (NBR) | material: ours is HNBR and theirs is NBR
    T1,K1,ours_replaces_theirs,,material | lip,,material: ours (HNBR) stands in for theirs (NBR) | lip: ours (double) stands in for theirs (single) [dust lip]
    T1,K6,near_miss,material,material,,material: ours is EPDM and theirs is NBR
    T1,K2,near_miss,pressure,material | lip,,material: ours (HNBR) stands in for theirs (NBR) | pressure: ours (1 bar) is below theirs (2 bar) | lip: ours (double) stands in for theirs (single) [dust lip]

    """
}

test "--exact-words lets no word stand in" {
  run = six_seals().run("--exact-words")
  expect run.exit_code == 0
  expect run.stdout == header + """
    T1,K5,ours_replaces_theirs,,pressure,,pressure: theirs (2 bar) is below ours (3 bar)
    T1,K3,near_miss,lip,lip,,lip: ours is double and theirs is single
    T1,K4,near_miss,material,material,,material: ours is HNBR and theirs is NBR
    T1,K6,near_miss,material,material,,material: ours is EPDM and theirs is NBR

    """
}

test "a misspelled need stops the run" {
  theirs = Maker("no,closure,speed\nT1,ZZ,8000\n")
  ours = Maker("no,closure,speed\nK1,2RS,9000\n")
  closure_rule = `
    {"attribute": "closure", "must": "equal", "stand_ins": [
      {"use": "2RS", "for": "ZZ", "needs": ["sped"]}]}
    `
  expect Inputs(theirs, ours, "{closure_rule}, {optional_speed}").run() == CommandResult {
    exit_code: 2,
    stderr: `crossref: r.json: seal: closure: "2RS" for "ZZ": it needs "sped", `
      + "which isn't another attribute with a rule in the family\n",
  }
}

test "a bad approval stops the run, even with --exact-words" {
  material_rule = `
    {"attribute": "material", "must": "equal", "stand_ins": [
      {"use": "HNBR", "for": "NBR"}, {"use": "HNBR", "for": "NBR", "note": "costs more"}]}
    `
  (theirs, ours) = (Maker("no,material\nT1,NBR\n"), Maker("no,material\nK1,NBR\n"))
  expect Inputs(theirs, ours, material_rule).run("--exact-words") == CommandResult {
    exit_code: 2,
    stderr: `crossref: r.json: seal: material: "HNBR" for "NBR": it's approved twice` + "\n",
  }
}
