// The mapping file: where each catalog keeps each attribute, and how it writes it.
import json { Json }
import ./invalid { Invalid }
import ./marks { DecimalMark, Marks, ThousandsMark }
import ./notation { Units }
import ./quantity { Quantity }
import ./rule { Rule }
import ./rulebook { Rulebook }
import ./source { Source, Synonyms }
import ./units { Unit }

pub data Mapping { theirs: Layout, ours: Layout }

// How to read one catalog. Each family has a field for each of its rules, in the rules' order.
pub data Layout { part_column: Text, family: Source, marks: Marks, fields: Map<Text, List<Field>> }

// An attribute with no quantity is a word.
pub data Field { attribute: Text, source: Source, quantity: Quantity? }

data File { theirs: CatalogEntry, ours: CatalogEntry }

data CatalogEntry {
  part: Text,
  family: Entry?,
  decimal_mark: DecimalMark = ".",
  thousands_mark: ThousandsMark?,
  attributes: Map<Text, Entry>,
}

data Entry {
  column: Text?,
  patterns: List<Text> = [],
  synonyms: Synonyms = Map(),
  unit: Text?,
  general_tolerance: Text?,
  derating: Text?,
}

File is Json
CatalogEntry is Json
Entry is Json

pub fn parse(text: Str, rules: Rulebook) -> Mapping {
  file = json.decode_strict<File>(text) catch e { fail Invalid { message: "{e}" } }
  Mapping {
    theirs: invalid.about("theirs", () => file.theirs.to_layout(rules)),
    ours: invalid.about("ours", () => file.ours.to_layout(rules)),
  }
}

fn CatalogEntry.to_layout(self, rules: Rulebook) -> Layout {
  if @thousands_mark == @decimal_mark {
    fail Invalid { message: "the thousands mark can't also be the decimal mark" }
  }

  var fields = Map<Text, List<Field>>()
  for family, family_rules in rules {
    fields[family] = family_rules.map(each_rule => invalid.about(each_rule.attribute, () => {
      entry = @attributes.get(each_rule.attribute)
        else fail Invalid { message: "it has a rule, but isn't mapped" }
      entry.to_field(each_rule)
    }))
  }

  Layout {
    part_column: @part,
    family: invalid.about("family", () => @family_source(rules)),
    marks: Marks { decimal: @decimal_mark, thousands: @thousands_mark },
    fields,
  }
}

fn CatalogEntry.family_source(self, rules: Rulebook) -> Source {
  if @family is some(entry) { return entry.to_word_source() }
  [only_family] = rules.keys()
    else fail Invalid { message: "it has to be mapped, as the rules have several families" }

  Source.of_constant(only_family)
}

fn Entry.to_field(self, for_rule: Rule) -> Field {
  attribute = for_rule.attribute
  wanted = for_rule.unit else return Field { attribute, source: @to_word_source(), quantity: none }
  Field { attribute, source: @to_source(), quantity: @to_quantity(wanted, for_rule) }
}

fn Entry.to_source(self) -> Source {
  if (@column is none) == @patterns.is_empty() {
    fail Invalid { message: `it needs either "column" or "patterns"` }
  }

  column = @column else return Source.of_patterns(@patterns, @synonyms)
  Source.of_column(column, @synonyms)
}

fn Entry.to_word_source(self) -> Source {
  if @unit is not none or @general_tolerance is not none or @derating is not none {
    fail Invalid { message: "it's mapped as a number, but has no rule with a unit" }
  }

  @to_source()
}

fn Entry.to_quantity(self, wanted: Unit, for_rule: Rule) -> Quantity {
  assumed = @unit.map(symbol => rulebook.parse_unit(symbol))
  if assumed is some(unit) and unit.measure != wanted.measure {
    fail Invalid {
      message: "it's mapped as {unit.measure.noun}, but its rule is for {wanted.measure.noun}",
    }
  }

  is_rating = for_rule.demand.is_for_ratings()
  var numeric = Quantity { units: Units { assumed, wanted }, is_rating }
  if @general_tolerance is some(text) {
    numeric.general_tolerance =
      invalid.reading(text, () => notation.read_general_tolerance(text, numeric.units))
  }

  if @derating is some(text) {
    if not is_rating or @general_tolerance is not none {
      fail Invalid { message: "only a rating with no tolerance can be derated" }
    }

    factors = Units { assumed: none, wanted: :number }
    numeric.derating = invalid.reading(text, () => notation.read_points(text, factors, :setting))
  }

  numeric
}
