// Compares the whole report, and the list of offers, with a plain model of the spec, which uses
// whole numbers and tries each size and each degree. The rules, the mapping and both catalogs are
// written out as text, with their catalog in one set of units and °F, and ours in another and °C.
import random { Rng }
import ./approval_model { Drawn, Need, Note }
import ./catalog
import ./explain { Side }
import ./mapping
import ./rulebook

type Step = Int where 0 <= it <= 2
type Steps = List<Step> where 1 <= it.size <= 3

// A rating for every 5 or 10 °C, starting from 0 or 5 °C.
data Ratings { starts_warm: Bool, is_spread: Bool, steps: Steps }

// Each attribute's mapping has a null synonym for "k.A.".
table Unknown   | text: Str {
  spelled_out   | "unknown"
  not_available | "N/A"
  makers_own    | "k.A."
}

type Cell =
  | blank
  | placeholder(Unknown)
  | garbled
  | amount(Step)
  | limits(Step, Step)
  | rated(Ratings)

// Bearings have the seals' rules in reverse, and belts have none.
type Family = seal | bearing | belt
data Row { family: Family, cells: [Cell; 4] }

type Must = be_the_same_word | equal | fit_within | cover | meet_or_exceed | not_exceed
type Setting = plain | general_tolerance | derating

table Service | text: Str   | coldest: Int | hottest: Int {
  one_degree  | "41 F"      | 5            | 5
  span        | "3 to 12 C" | 3            | 12
}

// A step is the same amount in both catalogs. Here it's in ten-thousandths of each one's unit.
table Measure | rule_unit: Str | their_unit: Str | their_step: Int | our_unit: Str | our_step: Int {
  length      | "mm"           | "in"            | 10              | "mm"          | 254
  force       | "kN"           | "lbf"           | 1_000_000_000   | "kgf"         | 453_592_370
  pressure    | "psi"          | "bar"           | 10_000          | "MPa"         | 1000
}

// One attribute, with its rule and how each catalog maps it. What doesn't suit the rule is ignored.
data Check {
  must: Must,
  is_optional: Bool = false,
  service: Service? = none,
  measure: Measure = :length,
  theirs: Setting = :plain,
  ours: Setting = :plain,
  approvals: List<Drawn> = [],
}

type Checks = List<Check> where 1 <= it.size <= 4 and not it[0].is_optional

fn Check.is_rating(self) -> Bool { @must is :meet_or_exceed | :not_exceed }

fn Check.at(self) -> Service? {
  if @is_rating() { @service } else { none }
}

fn Check.setting(self, side: Side) -> Setting {
  setting = if side == :ours { @ours } else { @theirs }
  if @must == :be_the_same_word or (setting == :derating and not @is_rating()) {
    :plain
  } else {
    setting
  }
}

// The approvals for attribute `i`, without what a rules file would be refused for.
fn approvals_of(checks: [Check], i: Int) -> List<Drawn> {
  if checks[i].must != :be_the_same_word { return [] }
  approval_model.without_repeats(checks[i].approvals).map(approval => {
    Drawn { ..approval, needs: approval.needs.filter(need => need != i and need < checks.size) }
  })
}

// The attributes' positions, in the order of the family's rules.
fn Family.rule_order(self, checks: [Check]) -> List<Int> {
  positions = List.filled_by(checks.size, i => i)
  if self == :bearing { positions.reversed() } else { positions }
}

fn Ratings.temperature(self, i: Int) -> Int {
  (if @starts_warm { 5 } else { 0 }) + i * if @is_spread { 10 } else { 5 }
}

// Under a rule for words, any cell that's filled in stands for one of three.
fn Cell.word(self) -> Int? {
  match self {
    :blank | :placeholder(_) => none
    :garbled => 0
    :amount(step) | :limits(step, _) => step
    :rated(ratings) => ratings.steps[0]
  }
}

// The model.

// Ratings are in twentieths of a step, for each whole degree that has one.
type Meaning =
  | missing
  | unreadable
  | word(Int)
  | exact(Int)
  | between(Int, Int)
  | by_degree(Map<Int, Int>)

fn meaning_of(cell: Cell, check: Check, side: Side) -> Meaning {
  if check.must == :be_the_same_word { return :word(cell.word() else return :missing) }
  match (cell, check.setting(side)) {
    (:blank | :placeholder(_), _) => :missing
    (:amount(step), :plain) => :exact(step)
    (:amount(step), :general_tolerance) => :between(step, step + 1)
    (:amount(step), :derating) => :by_degree(derated(step))
    (:limits(low, width), :plain | :general_tolerance) => :between(low, low + width)
    (:rated(ratings), :plain | :derating) if check.is_rating() => :by_degree(interpolated(ratings))
    else => :unreadable
  }
}

// The full rating holds from 0 to 5 °C, and half of it is left at 15 °C.
fn derated(step: Int) -> Map<Int, Int> {
  var by_degree = Map<Int, Int>()
  for t in 0..=15 { by_degree[t] = step * (20 - max(t - 5, 0)) }
  by_degree
}

fn interpolated(ratings: Ratings) -> Map<Int, Int> {
  var by_degree = Map<Int, Int>()
  by_degree[ratings.temperature(0)] = 20 * ratings.steps[0]
  for i in 1..ratings.steps.size {
    (cold, hot) = (ratings.temperature(i - 1), ratings.temperature(i))
    for t in cold..=hot {
      by_degree[t] =
        20 * (ratings.steps[i - 1] * (hot - t) + ratings.steps[i] * (t - cold)) / (hot - cold)
    }
  }

  by_degree
}

fn Meaning.limits(self) -> (Int, Int)? {
  match self {
    :exact(step) => (step, step)
    :between(low, high) => (low, high)
    else => none
  }
}

fn fits(inner: Meaning, outer: Meaning) -> Bool {
  (:between(low, high), :between(least, most)) = (inner, outer) else return false
  for size in low..=high {
    if not (least <= size <= most) { return false }
  }

  true
}

fn is_rated_as_well(check: Check, replacement: Meaning, original: Meaning) -> Bool {
  sign = if check.must == :not_exceed { -1 } else { 1 }
  if replacement is :by_degree(offered) and original is :by_degree(needed) {
    degrees = if check.at() is some(at) {
      List.filled_by(at.hottest - at.coldest + 1, i => at.coldest + i)
    } else {
      needed.keys()
    }

    return degrees.all(
      t => offered.has(t) and needed.has(t) and sign * offered[t] >= sign * needed[t]
    )
  }

  (some(offered), some(needed)) = (replacement.limits(), original.limits()) else return false
  check.at() is none and sign * offered.0 >= sign * needed.0 and sign * offered.1 >= sign * needed.1
}

type Outcome = passes | blocks | is_skipped | stands_in

fn outcome_of(check: Check, replacement: Meaning, original: Meaning) -> Outcome {
  if replacement == :unreadable or original == :unreadable { return :blocks }
  if replacement == :missing or original == :missing {
    return if check.is_optional { :is_skipped } else { :blocks }
  }

  passes = match check.must {
    :be_the_same_word => replacement == original
    :equal => replacement.limits() == original.limits()
    :fit_within => fits(replacement, original)
    :cover => fits(original, replacement)
    :meet_or_exceed | :not_exceed => is_rated_as_well(check, replacement, original)
  }

  if passes { :passes } else { :blocks }
}

data ModelPart { family: Family, meanings: List<Meaning> }

fn model_parts(rows: [Row], checks: [Check], side: Side) -> List<ModelPart> {
  rows.map(row => ModelPart {
    family: row.family,
    meanings: List.filled_by(checks.size, i => meaning_of(row.cells[i], checks[i], side)),
  })
}

fn skipped_attributes(checks: [Check], a: ModelPart, b: ModelPart) -> List<Int> {
  a.family.rule_order(checks)
    .filter(i => outcome_of(checks[i], a.meanings[i], b.meanings[i]) == :is_skipped)
}

fn chain_for(
  checks: [Check],
  i: Int,
  replacement: ModelPart,
  original: ModelPart,
  skipped: [Int],
) -> List<Drawn>? {
  (:word(from), :word(to)) = (replacement.meanings[i], original.meanings[i]) else return none
  listed = approvals_of(checks, i)
  (try approval_model.best_chain(listed, from, to, skipped)).map(a => listed[a])
}

fn outcome_for(checks: [Check], i: Int, replacement: ModelPart, original: ModelPart) -> Outcome {
  skipped = skipped_attributes(checks, replacement, original)
  if chain_for(checks, i, replacement, original, skipped) is not none { return :stands_in }
  outcome_of(checks[i], replacement.meanings[i], original.meanings[i])
}

// What the details say of one direction: all that's said of a chain, and other blockers' names.
fn model_details(checks: [Check], their: ModelPart, our: ModelPart, side: Side) -> List<Text> {
  (replacement, original) = if side == :ours { (our, their) } else { (their, our) }
  skipped = skipped_attributes(checks, our, their)
  our.family.rule_order(checks).filter_map(i => {
    outcome = outcome_for(checks, i, replacement, original)
    if outcome is :passes | :is_skipped { return none }
    ruled_out = if outcome == :stands_in { skipped } else { [] }
    chain = chain_for(checks, i, replacement, original, ruled_out) else return "a{i}"
    subject = "a{i}: {side.name} (w{chain[0].word})"
    object = "{if side == :ours { "theirs" } else { "ours" }} (w{chain[chain.size - 1].stands_for})"
    if outcome == :stands_in {
      notes = Set.of(chain.filter_map(approval => approval.note)).keys()
      return "{subject} stands in for {object}{notes.map(note => " [{note.name}]").join("")}"
    }

    lacking = skipped.filter(need => chain.flat_map(approval => approval.needs).any(n => n == need))
    "{subject} can't stand in for {object} without {lacking.map(need => "a{need}").join(" and ")}"
  })
}

fn names_with(
  wanted: Outcome,
  checks: [Check],
  replacement: ModelPart,
  original: ModelPart,
) -> List<Text> {
  original.family.rule_order(checks)
    .filter(i => outcome_for(checks, i, replacement, original) == wanted)
    .map(i => "a{i}")
}

const relations: List<Text> = [
  "equivalent", "ours_replaces_theirs", "theirs_replaces_ours", "near_miss",
]

// A pair's row from its relation on.
fn model_pair(checks: [Check], their: ModelPart, our: ModelPart, limit: Int) -> List<Text>? {
  if our.family != their.family or our.family == :belt { return none }
  forward = names_with(:blocks, checks, our, their)
  backward = names_with(:blocks, checks, their, our)
  relation = match (forward.size, backward.size) {
    (0, 0) => "equivalent"
    (0, _) => "ours_replaces_theirs"
    (_, 0) => "theirs_replaces_ours"
    (a, b) if min(a, b) <= limit => "near_miss"
    else => return none
  }

  explained = [(Side.ours, forward), (Side.theirs, backward)].flat_map(((side, blockers)) => {
    if blockers.size <= limit { model_details(checks, their, our, side) } else { [] }
  })

  skipped = names_with(:is_skipped, checks, our, their)
  [
    relation,
    forward.join(" | "),
    backward.join(" | "),
    skipped.join(" | "),
    Set.of(explained).keys().join(" "),
  ]
}

fn warning_count(parts: [ModelPart]) -> Int {
  unreadable = parts
    .filter(part => part.family != :belt)
    .sum(part => part.meanings.count(meaning => meaning == :unreadable))
  unreadable + if parts.any(part => part.family == :belt) { 1 } else { 0 }
}

// What a customer is told of a part that can replace theirs.
fn model_remarks(checks: [Check], their: ModelPart, our: ModelPart) -> List<Text> {
  stand_ins = model_details(checks, their, our, :ours)
  our.family.rule_order(checks).filter_map(i => {
    if outcome_for(checks, i, our, their) == :is_skipped { return "a{i}: not checked" }
    stand_ins.first_where(detail => detail.starts_with("a{i}:"))
  })
}

data Results { rows: List<Text>, offers: List<Text>, summary: Text, warnings: (Int, Int) }

fn model_results(checks: [Check], their_rows: [Row], our_rows: [Row], limit: Int) -> Results {
  theirs = model_parts(their_rows, checks, :theirs)
  ours = model_parts(our_rows, checks, :ours)
  var rows = List<Text>(), offered = List<Text>(), closest = List<Text>()
  for t, their in theirs {
    pairs = ours.map(our => model_pair(checks, their, our, limit))
    var listed = List<Text>(), replacements = List<Text>()
    stand_ins = ours.map(our => names_with(:stands_in, checks, our, their).size)
    for relation in relations {
      for count in 0..=checks.size {
        for o, pair in pairs {
          if pair is some(cells) and cells[0] == relation and stand_ins[o] == count {
            rows.push("T{t},O{o},{cells.join(",")}")
            listed.push(relation)
            if relation == "equivalent" or relation == "ours_replaces_theirs" {
              remarks = model_remarks(checks, their, ours[o])
              replacements.push("T{t},O{o},{relation},{remarks.join(" | ")}")
            }
          }
        }
      }
    }

    offered.push(replacements.first() else "T{t},,no_offer,")
    closest.push(listed.first() else "no_match")
    if listed.is_empty() {
      details = if their.family == :belt { `there are no rules for the family "belt"` } else { "" }
      rows.push("T{t},,no_match,,,,{details}")
    }
  }

  counts =
    (relations + ["no_match"]).map(name => "{closest.count(each_name => each_name == name)} {name}")
  summary = "their parts, by closest match: {counts.join(", ")}"
  Results { rows, offers: offered, summary, warnings: (warning_count(theirs), warning_count(ours)) }
}

// The same inputs as files, and what the program makes of them.

fn Measure.unit(self, side: Side) -> Str {
  if side == :ours { @our_unit } else { @their_unit }
}

fn Measure.amount(self, steps: Int, side: Side) -> Text {
  scaled = steps * if side == :ours { @our_step } else { @their_step }
  "{scaled / 10_000}.{(scaled % 10_000).zero_pad(4)}"
}

fn temperature_text(celsius: Int, side: Side) -> Text {
  if side == :ours { "{celsius} C" } else { "{32 + celsius * 9 / 5} F" }
}

fn cell_text(cell: Cell, check: Check, side: Side) -> Text {
  if check.must == :be_the_same_word and cell.word() is some(word) {
    return if side == :ours { "w{word}" } else { "Word {word}" }
  }

  measure = check.measure
  match cell {
    :blank => ""
    :placeholder(unknown) => unknown.text
    :garbled => "high"
    :amount(step) => measure.amount(step, side)
    :limits(low, width) if side == :ours =>
      "{measure.amount(low, side)}..{measure.amount(low + width, side)}"
    :limits(low, width) => "0 +{measure.amount(low + width, side)}/+{measure.amount(low, side)}"
    :rated(ratings) => List
      .filled_by(ratings.steps.size, i => {
        "{measure.amount(ratings.steps[i], side)} @ {temperature_text(ratings.temperature(i), side)}"
      })
      .join("; ")
  }
}

fn catalog_text(rows: [Row], checks: [Check], side: Side) -> Text {
  var text = "part,family,{List.filled_by(checks.size, i => "c{i}").join(",")}\n"
  for n, row in rows {
    cells = List.filled_by(checks.size, i => cell_text(row.cells[i], checks[i], side))
    text.add("{if side == :ours { "O" } else { "T" }}{n},{row.family.name},{cells.join(",")}\n")
  }

  text
}

// JSON is written here with single quotes and angle brackets, which need no escapes.
fn json_of(text: Str) -> Text { text.replace("'", "\"").replace("<", "\{").replace(">", "}") }

fn approval_text(approval: Drawn) -> Text {
  needs = approval.needs.map(need => "'a{need}'").join(", ")
  note = approval.note.map(note => ", 'note': '{note.name}'") else ""
  "<'use': 'w{approval.word}', 'for': 'w{approval.stands_for}', 'chains': {approval.chains()}, "
    + "'needs': [{needs}]{note}>"
}

fn rules_text(checks: [Check], family: Family) -> Text {
  entries = family.rule_order(checks).map(i => {
    check = checks[i]
    demand = if check.must == :be_the_same_word {
      "'equal', 'stand_ins': [{approvals_of(checks, i).map(approval_text).join(", ")}]"
    } else {
      "'{check.must.name}', 'unit': '{check.measure.rule_unit}'"
    }

    at = check.at().map(service => ", 'at': '{service.text}'") else ""
    "<'attribute': 'a{i}', 'required': {not check.is_optional}, 'must': {demand}{at}>"
  })

  "'{family.name}': [{entries.join(", ")}]"
}

fn settings_text(check: Check, side: Side) -> Text {
  if check.must == :be_the_same_word {
    return "'synonyms': <'Word 0': 'w0', 'Word 1': 'w1', 'Word 2': 'w2', 'k.A.': null>"
  }

  unit = check.measure.unit(side)
  "'synonyms': <'k.A.': null>, 'unit': '{unit}'" + match check.setting(side) {
    :plain => ""
    :general_tolerance => ", 'general_tolerance': '+{check.measure.amount(1, side)}/-0 {unit}'"
    :derating => ", 'derating': '1 @ 32 F to 5 C; 0.5 @ {temperature_text(15, side)}'"
  }
}

fn layout_text(checks: [Check], side: Side) -> Text {
  entries =
    List.filled_by(checks.size, i => "'a{i}': <'column': 'c{i}', {settings_text(checks[i], side)}>")
  "'{side.name}': <'part': 'part', 'family': <'column': 'family'>, 'attributes': <{entries.join(", ")}>>"
}

fn real_results(
  checks: [Check],
  their_rows: [Row],
  our_rows: [Row],
  limit: Size,
  exact_words: Bool = false,
) -> Results {
  var rules =
    rulebook.parse(json_of("<{rules_text(checks, :seal)}, {rules_text(checks, :bearing)}>"))
  if exact_words { rulebook.drop_approvals(edit rules) }
  layouts =
    mapping.parse(json_of("<{layout_text(checks, :theirs)}, {layout_text(checks, :ours)}>"), rules)
  theirs = catalog.parse(catalog_text(their_rows, checks, :theirs), layouts.theirs)
  ours = catalog.parse(catalog_text(our_rows, checks, :ours), layouts.ours)

  var written = List<u8>()
  summary = write(rules, theirs.parts, ours.parts, limit, :full, bytes => written.extend(bytes))
  rows = csv.rows(written.utf8_lossy(), ',')[1..].map(row => {
    explained = row[6].split_text(" | ").map(reason => {
      if reason.contains(" in for ") { reason } else { reason.cut(':').0 }
    })

    "{row[..6].join(",")},{Set.of(explained).keys().join(" ")}"
  })

  var list = List<u8>()
  expect write(rules, theirs.parts, ours.parts, limit, :offers, bytes => list.extend(bytes))
    == summary
  offered = csv.rows(list.utf8_lossy(), ',')[1..].map(row => row.join(","))

  Results {
    rows,
    offers: offered,
    summary: summary.text(),
    warnings: (theirs.warnings.size, ours.warnings.size),
  }
}

type Limit = Int where 0 <= it <= 4

test "the report matches the model" (
  checks: Checks,
  theirs: List<Row>,
  extra: List<Row>,
  limit: Limit,
) {
  // Copies of their parts make sure that there are equivalents.
  ours = extra + theirs.first_items(3)
  expect real_results(checks, theirs, ours, limit) == model_results(checks, theirs, ours, limit)
}

// Generated values lean toward the ends of their ranges, and seldom make a detour round a need. So
// what follows is drawn evenly from a seed, with so few kinds of cell that most pairs are near.
fn draw_approvals(edit rng: Rng) -> List<Drawn> {
  List.filled_by(rng.below(16), _ => Drawn {
    word: rng.below(5),
    stands_for: rng.below(5),
    is_alone: [rng.below(2) == 0, rng.below(2) == 0],
    needs: List.filled_by(rng.below(3), _ => Need(rng.below(4))),
    note: Note.all.get(rng.below(3)),
  })
}

// Two words, whose approvals may need each other, a rating and a size.
fn draw_checks(edit rng: Rng) -> List<Check> {
  musts: List<Must> = [:be_the_same_word, :meet_or_exceed, :be_the_same_word, :equal]
  List.filled_by(4, i => Check {
    must: musts[i],
    is_optional: i > 0 and rng.below(4) > 0,
    approvals: draw_approvals(edit rng),
  })
}

fn draw_row(edit rng: Rng, family: Family) -> Row {
  words: List<Cell> = [:amount(0), :amount(1), :amount(2), :amount(2), :blank]
  amounts: List<Cell> = [:amount(0), :amount(0), :amount(0), :amount(1), :blank, :blank, :garbled]
  cells = [words, amounts, words, amounts].map(kinds => kinds[rng.below(kinds.size)])
  Row { family, cells: [cells[0], cells[1], cells[2], cells[3]] }
}

test "a report with stand-ins matches the model, and one with exact words has none" (
  seed: u64,
  limit: Limit,
) {
  var rng = random.new(seed)
  family = each(Family.seal, Family.bearing)
  checks = draw_checks(edit rng)
  theirs = List.filled_by(6, _ => draw_row(edit rng, family))
  ours = List.filled_by(12, _ => draw_row(edit rng, family))
  expect real_results(checks, theirs, ours, limit) == model_results(checks, theirs, ours, limit)

  unapproved = checks.map(check => Check { ..check, approvals: [] })
  expect real_results(checks, theirs, ours, limit, exact_words: true)
    == model_results(unapproved, theirs, ours, limit)
}

fn sample_cells() -> List<Cell> {
  var cells: List<Cell> = [:blank, :garbled, :amount(0), :amount(1), :amount(2)]
  for unknown in Unknown.all { cells.push(:placeholder(unknown)) }
  cells.extend([:limits(0, 1), :limits(0, 2), :limits(1, 0), :limits(1, 1), :limits(1, 2)])
  shapes: List<Steps> = [[1], [1, 1], [2, 1], [0, 2], [2, 0, 2], [1, 1, 1]]
  for steps in shapes {
    for (starts_warm, is_spread) in [(false, false), (false, true), (true, false)] {
      cells.push(:rated(Ratings { starts_warm, is_spread, steps }))
    }
  }

  cells
}

// Drawn parts seldom come close to a rule's edge, so this pairs each sample cell with each other.
test "each kind of rule judges each kind of cell as the model does" {
  check = Check {
    must: each(Must.all),
    is_optional: each(false, true),
    service: each(none, Service.one_degree, Service.span),
    theirs: each(Setting.all),
    ours: each(Setting.all),
  }

  is_repeat = check.at() != check.service
    or check.setting(:theirs) != check.theirs
    or check.setting(:ours) != check.ours
  if is_repeat { return }

  checks = [Check { must: :be_the_same_word }, check]
  rows =
    sample_cells().map(cell => Row { family: :seal, cells: [:amount(0), cell, :blank, :blank] })
  expect real_results(checks, rows, rows, 1) == model_results(checks, rows, rows, 1)
}
