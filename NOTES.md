# Notes

## Rules that must always hold
1. A replacement's whole tolerance range fits within the original's.
2. No rounding ever decides a match: 1 in is 25.4 mm, and the last digit counts.
3. A missing required value never counts as a pass, however it's punctuated, and nor does a value
   that can't be read. No default stands for a value that a catalog says isn't known, and no
   comparison is left out of a required rule because of one. `N/A` says that, unless a synonym gives
   it a meaning.
4. Parts are called equivalent only when each can replace the other.
5. A replacement is never weaker than the original, at any temperature that's compared.
6. Without `--offers`, every substitution and near miss is listed, with exactly the attributes that
   block it.
7. A cell whose synonym is `null` never passes a rule, and no default stands for it.
8. One word replaces a different one only by an approved chain in that direction, and no part is
   offered until everything that the chain needs has been compared and has passed.
9. Every offer that rests on a stand-in says so, with the approvals' notes, in the report and in the
   list of `--offers`.
10. With `--exact-words`, every answer is as if the rules listed no approvals.
11. `--offers` offers a part for one of theirs exactly when the full report has one of ours that can
    replace it, and it offers the first of those.
12. No part is offered on a cell that could mean two things, by the rules that README.md gives.

## Other rules
- A blank cell is a missing value, and so is a placeholder, unless a synonym gives it a meaning.
  A placeholder's case, spaces and punctuation don't matter, so `n/a.` and `N-A` are `N/A`. The
  symbols `` ` ´ ^ ~ | = $ < > `` count as punctuation, but `+` doesn't, so `Na+` is a value.
- A cell that has only dots, slashes, `_` or brackets is a blank, and so is a dash with any
  punctuation. But punctuation alone isn't known if it has `?`, `*` or `#`, if it's a ditto mark
  such as `-"-`, or if it has a dot, a slash or `_` among other marks and no dash, as `"..."` does.
  Any other, such as `!` or `"`, is a value.
- `NULL`, `NaN`, `not applicable`, `not specified`, `unspecified` or any dash is like a blank:
  beside other cells, the row takes the pattern without it, and a general tolerance applies.
- `N/A`, `TBD`, `unknown`, `on request`, `?`, `*` or a spreadsheet's error says that the value isn't
  known. Beside a cell that's filled in, it makes the attribute unreadable. Otherwise the value is
  missing, with no warning, and not even a pattern that names no column stands for it.
- A part has no family if one of its family's cells isn't known. It's compared with nothing, and is
  reported as the family `""`, which has no rules.
- Any other word, such as `nil`, `k.A.` or `none`, is a value until a synonym says otherwise, so two
  catalogs can agree on it. The list of placeholders isn't to be lengthened.
- Text that a synonym gives is a value, even if it's `N/A`. A blank synonym makes the cell a blank.
  A `null` one makes it act as `TBD` does, even if it's a dash or is empty.
- Words, synonyms, column names and unit symbols are case-sensitive. Space around a cell is ignored.
- One unreadable cell doesn't stop the run. It blocks its part, is reported, and makes the exit
  code 1.
- A notation that could mean two things is unreadable: a lone deviation (`25 -0.1`), a fraction of
  anything but inches, a percentage of a temperature, an undeclared comma, a date (`2027-01-02`),
  a bare size whose tolerance is in another unit than its column, or a pair that has an unusual unit
  on its first number alone (`-40 C to 212` in a column of °F, or `25 +5%/-0.1`).
- A unit after a pair is for both numbers, as in `-40 to 100 C`, and a bare tolerance is in its
  size's unit. But a bare number is unreadable if joining would give it another cell's unit in place
  of its column's or its pattern's, as with `25.4 mm` and `±.003` in columns of inches.
- A unit on the first deviation alone doesn't let the second be a large one, so `50 0 mm/-12` is
  unreadable. A general tolerance may be of any size.
- A temperature in a catalog can't have two deviations after `@` either. One in `at`, `derating` or
  `general_tolerance` can, and `1 @ 20 C ±5` is read in `derating`. But an unclear dash in a
  setting, as in `20-80 +5 C`, stops the run.
- `…` counts as three dots, and a sign or a space doesn't excuse a needless zero after them, so
  `0…005` and `-40...+085` are unreadable.
- With decimal commas, `0..,5` is read as `0...5` is, so it ends at 5.
- A length's limits with a slash also need a decimal point in each, and the larger has to be less
  than twice the smaller, so `0.5/1.0` is unreadable.
- In one cell, a bare rating beside one in an unusual unit is unreadable, as `100 bar @ 20 C; 60 @
  120 C` is in a column of MPa. A bare rating in a cell of its own is in its column's unit.
- One number can't be spread over two cells, so `1` and `1/64` are never joined into `1 1/64`.
- A dimension with no tolerance isn't taken as exact. It lacks a range, so it blocks `fit_within`.
- Parts may be equivalent when an optional value is missing, even if the original has it, and
  `unchecked` names it.
- An optional rule still blocks if a value is unreadable, or if both are there and one lacks the
  range that the rule needs.
- An equal rating passes both `meet_or_exceed` and `not_exceed`.
- Ratings that have tolerances are compared low with low and high with high, so `10.5 ±1 bar`
  replaces `10 ±1 bar`, although the two overlap. A rating by temperature can't have a tolerance, so
  it's unreadable in a column that has a general one.
- Ratings are compared at all temperatures for which the original is rated, unless the rule names
  those of service. A rating follows a straight line between two listed temperatures, and doesn't
  exist outside them. One `@ 100 ±10 C` holds from 90 to 110 °C.
- A rating with no temperature can't be compared with one that has them, or under a rule with `at`.
- A blank or repeated part number, a missing column or a malformed row stops the run, and so does a
  rule whose attribute isn't mapped in both catalogs. A mapped attribute with no rule is ignored.
- An approval's words aren't trimmed, and no synonym is applied to them. A word or a note that's
  only spaces, of any kind, is blank.
- `stand_ins` is refused on an `equal` rule that has a unit, and an empty list is refused wherever
  a full one would be. `null` in place of the list or of a note is the same as leaving it out.
- A needed attribute that's required and missing isn't unchecked. It blocks by itself, and leaves
  the chain usable. A needed word that passes by a stand-in of its own has passed.
- A word never stands in for itself, even where a loop leads back to it.
- A pair is a near miss if neither direction works, and one of them is blocked by a single
  attribute, or by no more than `--max-blockers`.
- A part of theirs whose family has no rules is a `no_match`. Each such family is reported once for
  each catalog.
- Rows follow their catalog's order, then the closest relation, then the fewest of our words that
  stand in for theirs, then our catalog's order. Those words count even in a direction that
  `details` leaves out. A part of ours that matches nothing has no row.
- A number in `details` that had to be rounded begins with `~`. Temperatures of ratings are in °C.
- In `remarks`, stand-ins and skipped attributes come together, in the rules' order. Only our words
  that stand in for theirs are told of, even for an equivalent.
- With `--offers`, the summary still counts the full report's closest matches, so `--max-blockers`
  can change it, though not the list.
- A cell of the report or the list that a spreadsheet would run as a formula begins with `'`.
- `--out` is written whole or not at all, and can't be one of the inputs.
