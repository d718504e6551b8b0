# crossref

This command is for a distributor who wants to offer its own bearings and seals in place of another
maker's. It compares the two catalogs by dimensions, tolerances and ratings, whatever units each one
uses. Its report says which parts are equivalent, which replace each other in one direction only,
and what blocks the near misses.

## Running it
The command reads four files. Two are the catalogs, in CSV: theirs is the other maker's, and ours is
the distributor's. [The mapping](#the-mapping) says where each catalog keeps each attribute.
[The rules](#the-rules) say what a replacement has to do, such as fit within the original's
tolerance, and which words may stand in for others, as one kind of rubber may for another.

To build the command and run it on the example's files, type this in the project's folder:

    stet release -o out/crossref
    out/crossref --theirs example/theirs.csv --ours example/ours.csv \
      --mapping example/mapping.json --rules example/rules.json

That prints [example/cross-reference.csv](example/cross-reference.csv), and a summary on standard
error. The report begins:

    their_part,our_part,relation,ours_blocked_by,theirs_blocked_by,unchecked,details
    R16-DD,KB-254-RS,ours_replaces_theirs,,bore | outside | width | load | speed,,
    R16-DD,KB-254-Z,near_miss,closure,bore | outside | width | closure | load | speed,,closure: ours is ZZ and theirs is 2RS

So our KB-254-RS can replace their R16-DD, but not the other way round. Our KB-254-Z is a near miss.
That means that neither part can replace the other, but one direction is blocked by a single
attribute, which here is the closure.

- `--offers` gives [a short list to send to a customer](#the-list-of-offers) in place of the report.
- `--out FILE` saves the report or the list, and doesn't print it.
- `--max-blockers N` lets up to N attributes block that direction of a near miss, in place of 1.
- `--exact-words` is for customers who accept no [stand-ins](#words-that-stand-in-for-others).

The exit code is 0 if all was read, and 1 if the report was written but a cell was unreadable or a
family had no rules, which standard error lists. It's 2 if an option or an input file can't be used,
and 3 if the report couldn't be written.

## What's proved, and what's tested
The proofs are about comparing values. Reading the files and writing the report are only tested, so
a cell that's misread can still lead to a wrong offer. Nor do the proofs rule out a crash. These are
proved for all values:
- A `fit_within` rule passes exactly when every size that the replacement may have is one that the
  original may have, and `cover` is the reverse. A size with no tolerance passes neither. Numbers
  are compared without rounding.
- A missing value blocks a required rule. An optional rule is skipped, and doesn't count as passed.
  An unreadable value always blocks.
- An attribute gets no value, not even a default, if one of its cells has a `null` synonym or was
  recognized as a value that isn't known. Recognizing `N/A` and its like is only tested, and so is
  this rule for a part's family.
- Converting an amount or a tolerance to another unit gives exactly the same quantity, by the units'
  legal definitions in [src/si.stet](src/si.stet).
- A rating by temperature is the straight line from each listed point to the next, and exists from
  the first to the last. It passes only if it's no worse at every temperature that's compared,
  including those between the listed ones.
- A word passes for a different one exactly when a chain of the rule's approvals leads from it to
  the original's, and none of that chain's needs is unchecked. In a substitution, all that the chain
  needs was there in both parts, and passed. A rule with no approvals lets no word stand in.
- Parts are equivalent exactly when each can replace the other, and a one-way replacement has the
  right direction. An optional rule that was skipped counts against neither part.
- Among our parts of a family, the search finds every substitution and near miss, once each, and
  nothing else. The closest relations come first, then the fewest stand-ins, and then our catalog's
  order decides.
- A pair's lists of blocking attributes and of unchecked ones are exact.
- Among our parts of a family, `--offers` chooses one exactly when one can replace theirs. It's the
  first of those in the report's order, whatever `--max-blockers` is, and has the right relation.
- An offer has one remark for each skipped attribute and each word of ours that stands in, and no
  others. What the remarks say, including the approvals' notes, and their order are only tested.

These are only tested:
- **Reading numbers, units and tolerances, and working out the limits.** Random values are written
  in each notation, with each kind of dash, space and decimal mark, and have to read back exactly.
  The [cells that could mean two things](#cells-that-could-mean-two-things) are generated too, and
  have to be refused, with the limit of 1 mm and 2% tried at its edge. Other unclear notations are
  tested by examples.
- **Telling that a cell is missing.** Each placeholder, such as `N/A`, is put in both catalogs, and
  has to block. Some are also typed with random case and spaces, and with each of Unicode's
  punctuation marks.
- **Joining cells by a pattern.** With random patterns and units, each number has to keep its own
  value and unit, or the row has to be refused. No pattern may give a value to a row with a cell
  such as `TBD`.
- **`N/A` and `null` synonyms.** Under each kind of default, in either catalog and in the family, no
  part may be offered, and the run has to be as for `TBD`.
- **Reading approvals, choosing the best chain, telling of each stand-in in `details`, and
  `--exact-words`.** Chains are compared with a model that lists them all, and so are whole reports,
  with all that `details` says of stand-ins. Refusals are tested by examples.
- **The ISO 286 table.** Each entry is compared with a second copy, and most with the standard's
  formula and its tenfold rule. Both copies were written from memory, and neither has been compared
  with the printed standard.
- **Reading the rules, the mapping and the catalogs, derating, sorting parts into families, and
  writing the report or the list of offers.** Whole reports and lists are compared with a plain
  model, for random rules, settings and cells of every kind. The rest of the wording of `details` is
  tested by examples.

Each family is checked for a required rule as the rules are read. As it runs, the program can open
only the files that its options name, and can write only `--out`.

## Limits
You can meet each of these without a useful warning.
- **Some cells are believed, though they may mean something else.** A deviation with no unit is
  believed if it's within 1 mm or 2% of the size, so `500 0/-8` is 492 to 500 mm, even if the maker
  meant µm. `0...5` ends at 5 and not at .5, and so does `0..,5` with decimal commas.
- **Limits with a dash may be any distance apart.** So in a column of inches, the thread `3/4-16` is
  read as the range from 0.75 to 16 in.
- **A synonym is taken just as it's written.** Its numbers are written plainly, whatever the
  catalog's marks are, so `"12.000"` is 12 even where the cell `12.000` is twelve thousand. A key
  never matches if it has space around it, or differs from the cell by a no-break space.
- **A part number is taken as it is.** So a part whose number is `NULL`, `#REF!` or `TBD` may be
  offered.
- **A catalog's separator is guessed.** Headings such as `d, mm` over decimal commas can fool the
  guess, and the run then stops with "there's no column". Lone `"` marks in two rows, such as ditto
  marks, act as quotes, and a row is lost.
- **The [times given below](#time-and-memory) hold only where sizes repeat and few pairs are near
  misses.** Two catalogs of 50,000 parts whose sizes rarely repeat took 179 s. With many near
  misses, `--offers` took 105 s for 2,000 of their parts against 50,000 of ours. `--max-blockers 0`
  can make `--offers` far faster, for the same list, and it cut that run to 0.9 s.

## The report
The report is a CSV file with a row for each pair of parts that's worth listing.

| Column | What it holds |
|-|-|
| `their_part`, `our_part` | The pair. Each of their parts has at least one row. |
| `relation` | `equivalent`, `ours_replaces_theirs`, `theirs_replaces_ours`, `near_miss` or `no_match` |
| `ours_blocked_by` | The attributes that keep our part from replacing theirs |
| `theirs_blocked_by` | The attributes that keep their part from replacing ours |
| `unchecked` | Optional attributes that were skipped, because a value is missing |
| `details` | Why, and which words stand in, for each direction that's within `--max-blockers` of working |

For each of their parts, the closest relation comes first. Within a relation, rows in which fewer of
our words stand in for theirs come first, whatever else blocks, and our catalog's order breaks ties.

## The list of offers
With `--offers`, each of their parts has exactly one row, in their catalog's order, as in
[example/offers.csv](example/offers.csv).

| Column | What it holds |
|-|-|
| `their_part` | The customer's part |
| `our_part` | The first that the report lists for it as `equivalent` or `ours_replaces_theirs`, if any. It may be offered for several of theirs. |
| `relation` | Which of those two it is, or else `no_offer`, as for a part whose family has no rules |
| `remarks` | `speed: not checked` for each optional attribute that was skipped, and `closure: ours (2RS) stands in for theirs (Z) [more friction]` for each [stand-in](#words-that-stand-in-for-others) that the offer rests on. They're in the rules' order, joined by ` \| `. |

`--out` and `--exact-words` work as for the report, and `--max-blockers` makes no difference to the
list. The warnings, the summary and the exit code are those of the same run without `--offers`. The
list takes the same search as the report, and saves the time of writing the other rows.

## The rules
[example/rules.json](example/rules.json) has a list of rules for each family of parts. Only parts of
the same family are compared. Each rule names an `attribute`, and what the replacement `must` do:

| `must` | The replacement's value |
|-|-|
| `equal` | is the same word or an approved stand-in, or has the same limits |
| `fit_within` | has its whole tolerance range inside the original's |
| `cover` | has a range that includes the original's, as for operating temperatures |
| `meet_or_exceed` | is at least the original's, at every temperature that's compared |
| `not_exceed` | is at most the original's, likewise |

- `unit` says what's measured, and is the report's unit. It's `number` for a plain number, and is
  left out for words.
- `"required": false` skips the rule where either value is missing.
- `"at": "20 to 150 C"` compares a rating over those temperatures, or at a single one. Without it,
  the replacement has to be as good wherever the original is rated.

### Words that stand in for others
An `equal` rule for words may list approvals:

    {"attribute": "closure", "must": "equal", "stand_ins": [
      {"use": "ZZ", "for": "Z", "chains": true},
      {"use": "2RS", "for": "ZZ", "chains": true, "needs": ["speed"], "note": "more friction"}]}

| An approval's setting | What it gives |
|-|-|
| `use`, `for` | The rule also passes where the replacement has the `use` word and the original has the `for` word, whichever catalog each is from, but not in reverse. Only these two are required. |
| `chains` | If it's `true`, the approval joins others that say so, in chains of any length, so 2RS may replace Z above. Any other approval is a chain by itself, and joins nothing. |
| `needs` | Other attributes with rules in the family. Where one of them is `unchecked`, no chain with this approval is usable, and the word blocks unless another chain is. One that fails or is unreadable blocks by itself, and leaves the chain usable. |
| `note` | What the customer should be told |

Words are matched exactly, after synonyms, and a word that neither catalog has is fine. No approval
helps a missing or unreadable value, and an empty list approves nothing. Loops are allowed, so parts
with different words may be equivalent.

`details` has these among the blockers' reasons, in the rules' order. For the other direction,
`ours` and `theirs` swap.
- `closure: ours (2RS) stands in for theirs (Z) [more friction]` gives the notes of the best usable
  chain, from the replacement's word onward, without repeats.
- `closure: ours (2RS) can't stand in for theirs (Z) without speed` means that there are chains, but
  none is usable. It names the unchecked needs of the best one.

The best chain has the fewest approvals. In a tie, they're compared from the replacement's word
onward, and the one that's listed earlier wins.

`--exact-words` gives the report as if the rules listed no approvals. Even with it, these stop the
run with exit code 2, and a message that names the family and the attribute:
- `stand_ins` on any other kind of rule
- a blank word or note, or a word that's approved for itself
- the same `use` and `for` twice in a rule
- a need that isn't another attribute with a rule in that family

## The mapping
Catalogs are CSV files in UTF-8 with a header row, separated by commas, semicolons, tabs or bars.
For `theirs` and for `ours`, [example/mapping.json](example/mapping.json) gives the `part` number's
column, the `family` (unless the rules have only one) and the `attributes`. A catalog that writes
`1.234,5` also needs `"decimal_mark": ","` and `"thousands_mark": "."`.

| An attribute's setting | What it gives |
|-|-|
| `column` | The column that holds it |
| `patterns` | Or, ways to join several columns, as in `["{ID} ±{Tol}", "{ID}"]`. A row uses the first that names exactly the cells that it fills. |
| `unit` | The unit of numbers that have none |
| `synonyms` | Replacements for whole cells, as in `{"Buna-N": "NBR", "k.A.": null, "entfällt": ""}` |
| `general_tolerance` | The tolerance of numbers that have none, as in `"±0.1 mm"` |
| `derating` | Factors that turn a plain rating into one by temperature, as in `"1 @ -30 to 150 C; 0.9 @ 200 C"` |

The family takes `column` or `patterns`, and `synonyms`. A numeric cell can hold:

| Notation | Examples |
|-|-|
| An amount | `25`, `2.5 cm`, `1-1/4 in` |
| A tolerance | `25 ±0.1`, `25 +/-2%`, `25 +0.02/-0.01`, `25 mm 0/-10 um` |
| Limits | `24.9 to 25.1`, `24.9..25.1`, `24.9-25.1`, `1.0000/0.9995 in`, `-40/+120 C` |
| An ISO 286 class | `47 H8`, `25 h6`, `25 js6`: H, h, JS and js, in grades 4 to 13, up to 500 mm |
| Ratings by temperature | `10 bar @ -20 to 80 C; 6 bar @ 120 C` |

The units are um, mm, cm, m, thou, in, ft; N, daN, kN, kgf, lbf; Pa, kPa, bar, MPa, kgf/cm2, psi;
C, F, K; rpm; m/s, m/min, ft/s, ft/min; g, kg, oz, lb; Nmm, Nm, lbf-in, lbf-ft; deg.

### Cells that could mean two things
Such a cell is unreadable: its part is blocked, the cell is reported, and the exit code is 1.

**Deviations that may be in µm.** A length is unreadable if a deviation with no unit comes to more
than 1 mm and also to more than 2% of the size, as in `50 0/-12` or `50 mm 0/-12`. A unit after the
pair counts, even from a pattern, but one on the size alone doesn't. So `25 ±1`, `100 ±2`,
`25 ±2 mm` and `25 ±10%` are read. Within that limit a deviation is in its size's unit. If a
catalog's deviations are in µm, say so in its pattern:

    "bore": {"patterns": ["{d} mm {tol} um"]}

**Three numbers.** A dash that touches the first amount, or has space on both sides, begins a
tolerance only if a slash separates the deviations. So `20-22 +0.2` and `25-47-7.5` are unreadable,
but `25-0.02/-0.04` and `25 -0.02 -0.04` are read. In a catalog, a temperature can't have two
deviations, since `-30 +100/+120 C` is a range and a peak. `100 ±10 C` is read.

**A tolerance after `@`** is the temperature's only if a unit of temperature follows it, in one cell
or several. So `10 @ 20 ±5 C` is read, but `10 @ 20 C ±5` is unreadable, since a rating by
temperature can't have a tolerance of its own.

**Three dots.** After them, a number with a needless first zero is unreadable, as in `0...005`.
`0...0.5` and `0 to .5` are read.

**Limits with a slash.** A length's are unreadable if they differ by more than 1 mm and also by more
than 2% of the smaller, since `25.0/47.0` may be a bore and an outside diameter.

### Cells with no value
| The cell | Examples | The synonym that says so | What happens |
|-|-|-|-|
| Is a blank: there's nothing to list | empty, a dash, `NULL`, `NaN`, `not applicable`, `not specified` | `""` | The row takes the pattern without it, so a default such as the general tolerance may apply. |
| Has a value that isn't known | `N/A`, `TBD`, `on request`, `?`, `#REF!` | `null` | No default applies. The attribute is unreadable if another of its cells is filled in, and otherwise it's missing. |

No punctuation hides one of these, so `N\A`, `"N/A"` and `TBD!` aren't known, and `'-` is a dash. A
cell that begins with `#` and has no digit isn't known either, as it may be a spreadsheet's error.
`#2` is a word, and so are other marks alone, such as `+`. Synonyms come before all this.

A word that the program doesn't know, such as `none` or `k.A.`, is a value until a synonym says
otherwise, so two catalogs can agree on it.
- Use `null` where the maker means that the value isn't given, as in `{"auf Anfrage": null}`, or if
  you aren't sure. It works for a dash too.
- Use `""` only where the maker means that there's nothing to give, since a part may then be offered
  on a default. If `N/A` is "not applicable" in a catalog, write `{"N/A": ""}`.

A synonym matches one spelling, so `n/a` needs its own. A part whose family isn't known is compared
with nothing, and makes the exit code 1.

## Time and memory
Time grows with the square of the catalogs' size. Within the [limits](#limits) above, two of 50,000
parts take 30 to 60 s and up to 350 MB. Sizes with 16 digits, as a spreadsheet's conversions leave
them, take four times as long.

With 100 approvals, loops included, large catalogs whose sizes tell most parts apart take about as
long as with none. Where it's mostly the words that do, or nearly every row has a long chain to tell
of, they take about twice as long.
