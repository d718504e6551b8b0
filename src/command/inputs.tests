// Sets up a run of the real command on a simulated machine. Each other file in this folder has the
// tests of one subject.
import server/scenarios { CommandResult, run_command, write_file }
import ../helpers { mapping_json, seal_rules_json }
import ../main

pub const input_options = "--theirs t.csv --ours o.csv --mapping m.json --rules r.json"

pub const header =
  "their_part,our_part,relation,ours_blocked_by,theirs_blocked_by,unchecked,details\n"

pub const offers_header = "their_part,our_part,relation,remarks\n"

pub const by_family = `"family": {"column": "family"}`

pub const bore_rule = `{"attribute": "bore", "must": "fit_within", "unit": "mm"}`

pub const optional_speed =
  `{"attribute": "speed", "must": "meet_or_exceed", "unit": "rpm", "required": false}`

// One maker's catalog, and its half of the mapping.
pub data Maker { rows: Text, layout: Text }

// The first column has the part numbers. `attributes` and any other `settings` are members of the
// mapping, in JSON. With no `attributes`, each column is the attribute that it's named for.
pub fn Maker.new(rows: Str, attributes: Str? = none, settings: Str? = none) -> Maker {
  columns = rows.lines()[0].split_in(separators).list()
  mapped: Text = attributes else columns[1..].map(name => entry_for(name)).join(", ")
  var members: List<Text> = ["\"part\": \"{columns[0]}\"", "\"attributes\": \{{mapped}}"]
  if settings is some(others) { members.push(others) }
  Maker { rows, layout: "\{{members.join(", ")}}" }
}

const separators = ascii_set(",;")

fn entry_for(column: Str) -> Text {
  unit = match column {
    "bore" => `, "unit": "mm"`
    "load" => `, "unit": "kN"`
    "pressure" => `, "unit": "bar"`
    "speed" => `, "unit": "rpm"`
    else => ""
  }

  "\"{column}\": \{\"column\": \"{column}\"{unit}}"
}

// All that the command reads.
pub data Inputs { theirs: Maker, ours: Maker, rules: Text }

// The rules are for the one family, "seal", and have commas between them.
pub fn Inputs.new(theirs: Maker, ours: Maker, seal_rules: Str) -> Inputs {
  Inputs { theirs, ours, rules: seal_rules_json(seal_rules) }
}

// Plays the scene on a new machine that has the files which `input_options` names.
pub fn Inputs.on_machine(self, scene: fn()) {
  scenarios.run(main.main, autostart: false, () => {
    write_file("t.csv", @theirs.rows)
    write_file("o.csv", @ours.rows)
    write_file("m.json", mapping_json(@theirs.layout, @ours.layout))
    write_file("r.json", @rules)
    scene()
  })
}

pub fn Inputs.run(self, options: Str = "") -> CommandResult {
  var outcome = CommandResult {}
  @on_machine(() => { outcome = run_command("{input_options} {options}") })
  outcome
}

// Expects just these offers, and a warning for each of the `unreadable` parts and no other.
pub fn Inputs.expect_offers(self, offers: [Str], unreadable: [Str]) {
  var expected: Text = offers_header
  for row in @theirs.rows.lines()[1..] {
    part = row.cut(',').0
    listed = offers.first_where(offer => offer.cut(',').0 == part) else "{part},,no_offer"
    expected.add("{listed},\n")
  }

  run = @run("--offers")
  expect run.stdout == expected
  expect run.exit_code == if unreadable.is_empty() { 0 } else { 1 }
  expect run.stderr.lines().size == unreadable.size + 1
  expect unreadable.all(part => run.stderr.contains(": {part}: "))
}

// A sample for tests that need no rules of their own. Each row is a seal's number, shaft, pressure
// and color. Theirs are in inches and psi, and ours in millimeters and bar.
pub fn seals(their_rows: Str, our_rows: Str) -> Inputs {
  their_attributes = `
    "shaft": {"column": "ID", "unit": "in"},
    "pressure": {"column": "Rating", "unit": "psi"},
    "color": {"column": "Color"}
    `
  our_attributes = `
    "shaft": {"column": "d", "unit": "mm"},
    "pressure": {"column": "p", "unit": "bar"},
    "color": {"column": "color"}
    `
  rules = `
    {"attribute": "shaft", "must": "fit_within", "unit": "mm"},
    {"attribute": "pressure", "must": "meet_or_exceed", "unit": "bar"},
    {"attribute": "color", "must": "equal", "required": false}
    `
  theirs = Maker("No,ID,Rating,Color\n{their_rows}", their_attributes)
  Inputs(theirs, Maker("SKU,d,p,color\n{our_rows}", our_attributes), rules)
}
