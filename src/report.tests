// Compares the whole report with a plain model of the spec, which uses whole numbers and tries each
// size and each degree. Their catalog is in inches and °F, and ours in millimeters and °C.
import ./catalog
import ./mapping
import ./rulebook

type Step = Int where 0 <= it <= 2
type Color = red | blue

// Sizes are in steps of 0.001 in above 1 in. Ratings are in bar, at 0 °C and at `hottest`.
data Bore { low: Step, width: Step }
data Rating { cold: Step, hot: Step, hottest: Step }
data Model { is_seal: Bool, bore: Bore?, rating: Rating?, load: Step, color: Color? }

const family_rules = `
  [{"attribute": "bore", "must": "fit_within", "unit": "mm"},
   {"attribute": "rating", "must": "meet_or_exceed", "unit": "psi"},
   {"attribute": "load", "must": "meet_or_exceed", "unit": "kN"},
   {"attribute": "color", "must": "equal", "required": false}]
  `

const layout = `
  {"part": "part", "family": {"column": "family"}, "attributes": {"bore": {"column": "bore"},
   "rating": {"column": "rating", "unit": "bar"}, "load": {"column": "load"},
   "color": {"column": "color"}}}
  `

fn Rating.top(self) -> Int { 10 + 5 * @hottest }

// The rating at a temperature, times `top`.
fn Rating.scaled_at(self, t: Int) -> Int { @cold * (@top() - t) + @hot * t }

fn model_blockers(replacement: Model, original: Model) -> List<Text> {
  var fits = false, is_as_strong = false, blockers = List<Text>()
  if replacement.bore is some(r) and original.bore is some(o) {
    fits = true
    for size in r.low..=r.low + r.width {
      if not (o.low <= size <= o.low + o.width) { fits = false }
    }
  }

  if replacement.rating is some(r) and original.rating is some(o) {
    is_as_strong = true
    for t in 0..=o.top() {
      if t > r.top() or r.scaled_at(t) * o.top() < o.scaled_at(t) * r.top() { is_as_strong = false }
    }
  }

  if not fits { blockers.push("bore") }
  if not is_as_strong { blockers.push("rating") }
  if replacement.load < original.load { blockers.push("load") }
  if replacement.color is some(r) and original.color is some(o) and r != o {
    blockers.push("color")
  }

  blockers
}

// The report's rows, without their details.
fn model_rows(theirs: [Model], ours: [Model], max_blockers: Int) -> List<Text> {
  var rows = List<Text>()
  for t, their in theirs {
    rows_before = rows.size
    for wanted in ["equivalent", "ours_replaces_theirs", "theirs_replaces_ours", "near_miss"] {
      for o, our in ours {
        forward = model_blockers(our, their)
        backward = model_blockers(their, our)
        relation = match (forward.size, backward.size) {
          (0, 0) => "equivalent"
          (0, _) => "ours_replaces_theirs"
          (_, 0) => "theirs_replaces_ours"
          else => if min(forward.size, backward.size) <= max_blockers { "near_miss" } else { "far" }
        }

        if relation != wanted or our.is_seal != their.is_seal { continue }
        skipped = if our.color is none or their.color is none { "color" } else { "" }
        rows.push("P{t},P{o},{relation},{forward.join(" | ")},{backward.join(" | ")},{skipped}")
      }
    }

    if rows.size == rows_before { rows.push("P{t},,no_match,,,") }
  }

  rows
}

fn inch_cells(part: Model) -> Text {
  bore = part.bore.map(b => "1 in +.00{b.low + b.width}/+.00{b.low}") else ""
  rating = part.rating.map(r => "{r.cold} @ 32 F; {r.hot} @ {32 + r.top() * 9 / 5} F") else ""
  "{bore},{rating},{part.load * 100_000} lbf"
}

fn metric_cells(part: Model) -> Text {
  bore = part.bore.map(b => "{millimeters(b.low)}..{millimeters(b.low + b.width)} mm") else ""
  rating = part.rating.map(r => "{r.cold} @ 0 C; {r.hot} @ {r.top()} C") else ""
  "{bore},{rating},{part.load * 45_359}.{(part.load * 237).zero_pad(3)} kgf"
}

fn millimeters(step: Int) -> Text { "25.{4000 + step * 254}" }

fn catalog_text(parts: [Model], cells: fn(Model) -> Text) -> Text {
  var text = "part,family,bore,rating,load,color\n"
  for i, part in parts {
    family = if part.is_seal { "seal" } else { "bearing" }
    text.add("P{i},{family},{cells(part)},{part.color?.name else ""}\n")
  }

  text
}

fn real_rows(theirs: [Model], ours: [Model], max_blockers: Size) -> List<Text> {
  rules = rulebook.parse(`{"seal": ` + family_rules + `, "bearing": ` + family_rules + "}")
  layouts = mapping.parse(`{"theirs": ` + layout + `, "ours": ` + layout + "}", rules)
  their_catalog = catalog.parse(catalog_text(theirs, inch_cells), layouts.theirs)
  our_catalog = catalog.parse(catalog_text(ours, metric_cells), layouts.ours)
  expect their_catalog.warnings == [] and our_catalog.warnings == []

  var written = List<u8>()
  _ = write(
    rules,
    their_catalog.parts,
    our_catalog.parts,
    max_blockers,
    bytes => written.extend(bytes),
  )
  csv.rows(written.utf8_lossy(), ',')[1..].map(row => row[..6].join(","))
}

type Limit = Int where 0 <= it <= 4

test "the report matches the model" (theirs: List<Model>, extra: List<Model>, limit: Limit) {
  // Copies of their parts make sure that there are equivalents.
  ours = extra + theirs.first_items(3)
  expect real_rows(theirs, ours, limit) == model_rows(theirs, ours, limit)
}
