// The crossref command. Only this module reads or writes anything.
import cli
import io
import system
import ./catalog
import ./invalid { Invalid }
import ./mapping
import ./report
import ./rulebook

// Lists which of our parts can replace another maker's, which of theirs can replace ours, and what
// blocks the near misses.
data Options {
  theirs: cli.File,        // the other maker's catalog, in CSV
  ours: cli.File,          // our catalog, in CSV
  mapping: cli.File,       // where each catalog keeps each attribute, in JSON
  rules: cli.File,         // what a replacement has to do, in JSON
  out: cli.File?,          // save the cross-reference here, and don't print it
  max_blockers: Size = 1,  // the most attributes that may block a near miss
  exact_words: Bool,       // let no word stand in for another, whatever the rules approve
  offers: Bool,            // list just one part of ours for each of theirs, to send to a customer
}

Options is cli.Cli { out as "-o --out" }

table Outcome  | exit_code: u8 {
  complete     | 0
  has_warnings | 1
  bad_input    | 2
  output_lost  | 3
}

fn main() -> u8 {
  options = cli.read<Options>("crossref") catch e { return cli.report(e) }
  outcome = run(options) catch e {
    match e {
      Invalid(problem) => {
        say(problem.message)
        Outcome.bad_input
      }
      io.Error(problem) => {
        say("the cross-reference wasn't written in full: {problem.unquoted()}")
        Outcome.output_lost
      }
    }
  }

  outcome.exit_code
}

fn run(options: Options) -> Outcome {
  var rules = load(options.rules, options.out, text => rulebook.parse(text))
  if options.exact_words { rulebook.drop_approvals(edit rules) }
  layouts = load(options.mapping, options.out, text => mapping.parse(text, rules))
  theirs = load(options.theirs, options.out, text => catalog.parse(text, layouts.theirs))
  ours = load(options.ours, options.out, text => catalog.parse(text, layouts.ours))
  for warning in theirs.warnings { say("{options.theirs.text()}: {warning}") }
  for warning in ours.warnings { say("{options.ours.text()}: {warning}") }

  form: report.Form = if options.offers { :offers } else { :full }
  var summary = report.Summary {}
  io.save_or_print(options.out?.path(), add => {
    summary = report.write(rules, theirs.parts, ours.parts, options.max_blockers, form, add)
  })

  say(summary.text())
  if theirs.warnings.is_empty() and ours.warnings.is_empty() { :complete } else { :has_warnings }
}

fn load<T: Owned>(file: cli.File, out: cli.File?, parse: fn(Str) -> T fails Invalid) -> T {
  text = read_input(file, out) catch io.Error(e) { fail Invalid { message: "{e.unquoted()}" } }
  invalid.about(file.text(), () => parse(text))
}

fn read_input(file: cli.File, out: cli.File?) -> Text {
  if out is some(output) and io.is_same_file(file.path(), output.path()) {
    fail Invalid { message: "--out would overwrite {file.text()}" }
  }

  io.read_text(file.path())
}

fn say(message: Str) { Log.line("crossref: {system.unquoted_line(message)}") }
