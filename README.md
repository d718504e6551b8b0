# crossref

Matches two makers' parts by dimensions, tolerances and ratings. It lists which parts are
equivalent, which replace each other in one direction only, and what blocks the near misses.

    stet release -o out/crossref
    out/crossref --theirs example/theirs.csv --ours example/ours.csv \
      --mapping example/mapping.json --rules example/rules.json

That prints [example/cross-reference.csv](example/cross-reference.csv). `--out FILE` saves it
instead, and `--max-blockers N` lets N attributes block a near miss, in place of 1.

The exit code is 0 if all was read, and 1 if the report was written but a cell was unreadable or a
family had no rules, which standard error lists. It's 2 if an option or an input file can't be used,
and 3 if the report couldn't be written. Two catalogs of 50,000 parts take about 30 s and 350 MB.

## The report
| Column | What it holds |
|-|-|
| `their_part`, `our_part` | The pair. Each of their parts has at least one row. |
| `relation` | `equivalent`, `ours_replaces_theirs`, `theirs_replaces_ours`, `near_miss` or `no_match` |
| `ours_blocked_by` | The attributes that keep our part from replacing theirs |
| `theirs_blocked_by` | The attributes that keep their part from replacing ours |
| `unchecked` | Optional attributes that were skipped, because a value is missing |
| `details` | Why, for each direction that's within `--max-blockers` of working |

## The rules
[example/rules.json](example/rules.json) has a list of rules for each family of parts. Only parts of
the same family are compared. Each rule names an `attribute`, and what the replacement `must` do:

| `must` | The replacement's value |
|-|-|
| `equal` | is the same word, or has the same limits |
| `fit_within` | has its whole tolerance range inside the original's |
| `cover` | has a range that includes the original's, as for operating temperatures |
| `meet_or_exceed` | is at least the original's, at every temperature that's compared |
| `not_exceed` | is at most the original's, likewise |

- `unit` says what's measured, and is the report's unit. It's `number` for a plain number, and is
  left out for words.
- `"required": false` skips the rule where either value is missing.
- `"at": "20 to 150 C"` compares a rating over those temperatures, or at a single one. Without it,
  the replacement has to be as good wherever the original is rated.

## The mapping
Catalogs are CSV files in UTF-8 with a header row, separated by commas, semicolons, tabs or bars.
For `theirs` and for `ours`, [example/mapping.json](example/mapping.json) gives the `part` number's
column, the `family` (unless the rules have only one) and the `attributes`. A catalog that writes
`1.234,5` also needs `"decimal_mark": ","` and `"thousands_mark": "."`.

| An attribute's setting | What it gives |
|-|-|
| `column` | The column that holds it |
| `patterns` | Or, ways to join several columns, as in `["{ID} ±{Tol}", "{ID}"]`. A row uses the first that names exactly the cells that it fills. |
| `unit` | The unit of numbers that have none |
| `synonyms` | Replacements for whole cells, as in `{"Buna-N": "NBR", "ask us": ""}` |
| `general_tolerance` | The tolerance of numbers that have none, as in `"±0.1 mm"` |
| `derating` | Factors that turn a plain rating into one by temperature, as in `"1 @ -30 to 150 C; 0.9 @ 200 C"` |

The family takes `column` or `patterns`, and `synonyms`. A numeric cell can hold:

| Notation | Examples |
|-|-|
| An amount | `25`, `2.5 cm`, `1-1/4 in` |
| A tolerance | `25 ±0.1`, `25 +/-2%`, `25 +0.02/-0.01`, `25 mm 0/-10 um` |
| Limits | `24.9 to 25.1`, `24.9..25.1`, `24.9-25.1`, `1.0000/0.9995 in`, `-40/+120 C` |
| An ISO 286 class | `47 H8`, `25 h6`, `25 js6`: H, h, JS and js, in grades 4 to 13, up to 500 mm |
| Ratings by temperature | `10 bar @ -20 to 80 C; 6 bar @ 120 C` |

Units: um, mm, cm, m, thou, in, ft; N, daN, kN, kgf, lbf; Pa, kPa, bar, MPa, kgf/cm2, psi; C, F, K;
rpm; m/s, m/min, ft/s, ft/min; g, kg, oz, lb; Nmm, Nm, lbf-in, lbf-ft; deg.

## What's proved, and what's tested
These are proved for all values, once they've been read from the catalogs:
- A `fit_within` rule passes exactly when every size that the replacement may have is one that the
  original may have. Numbers are compared without rounding.
- A missing value never passes a rule, and blocks a required one. An unreadable value always blocks.
- A rating passes only if it's no worse at every temperature that's compared, including those
  between the listed ones.
- Parts are equivalent exactly when each can replace the other, and a one-way replacement has the
  right direction.
- Among our parts of a family, the search finds every substitution and near miss, and nothing else.
  The lists of blocking attributes are exact.
- Converting two amounts from one unit to another keeps their order, and keeps equal ones equal.

These are only tested: reading the files and the notations, the units' sizes, the ISO table, drawing
a rating's lines through its listed points, sorting parts into families, and writing the report.
One test compares whole reports, less their details, with a plain model.

Each family is checked for a required rule as the rules are read. As it runs, the program can open
only the files that its options name, and can write only `--out`.
