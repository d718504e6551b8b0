# Notes

## Rules that must always hold
1. A replacement's whole tolerance range fits within the original's.
2. No rounding ever decides a match: 1 in is 25.4 mm, and the last digit counts.
3. A missing required value never counts as a pass, however it's punctuated, and nor does a value
   that can't be read. A value that a catalog says isn't known passes no rule, no default stands for
   it, and no comparison is left out of a required rule because of it. A `null` synonym says that,
   and so does `N/A`, unless a synonym gives it a meaning.
4. Parts are called equivalent only when each can replace the other.
5. A replacement is never weaker than the original, at any temperature that's compared.
6. Without `--offers`, every substitution and near miss is listed, with exactly the attributes that
   block it.
7. One word replaces a different one only by an approved chain in that direction, and no part is
   offered until everything that the chain needs has been compared and has passed.
8. Every offer that rests on a stand-in says so, with the approvals' notes, in the report and in the
   list of `--offers`.
9. With `--exact-words`, every answer is as if the rules listed no approvals.
10. `--offers` offers a part for one of theirs exactly when the full report has one of ours that can
    replace it, and it offers the first of those.
11. No part is offered on a cell that could mean two things, by the rules that README.md gives.

## Other rules

### Catalogs
- A blank or repeated part number, a missing column or a malformed row stops the run, and so does a
  rule whose attribute isn't mapped in both catalogs. A mapped attribute with no rule is ignored. A
  file that's cut short in its last cell is believed.
- Words, synonyms, column names and unit symbols are case-sensitive. Space around a cell is ignored.
  A synonym's key has to encode an accented letter as the cell does.
- A cell with no synonym is a placeholder by its word, whatever its case, spaces and marks are. The
  symbols `` ` ´ ^ ~ | = $ < > `` count as marks, but `+` doesn't, so `Na+` is a value.

  | The cell has | It is |
  |-|-|
  | A word for a blank that README.md lists, or `unspecified` | a blank, but not known if it has `?`, `*` or `#` |
  | `NA`, `TBA`, `TBC`, `TBD`, `unknown`, `no data`, `not available` or `on request`, even as a real code | not known |
  | An error with a digit, such as `#DIV/0!`, `#N/A 2` or `Err:502` | not known |
  | Marks alone, among them `?`, `*` or `#` | not known |
  | Or else only dashes, dots, slashes, `_` and brackets | a blank |
  | Or else marks with a dash at each end, as the ditto mark `-"-` has | not known |
  | Or else marks with a dash | a blank |
  | Or else marks with a dot, a slash or `_`, as `"..."` has | not known |
  | Any other marks alone, such as `!` or `"` | a value |

- Text that a synonym gives is a value, even if it's `N/A`. A `null` synonym works even for an empty
  cell. A value that's missing gets no warning, even if that's because it isn't known.
- A part has the family `""` if one of its family's cells isn't known. Each family with no rules is
  reported once for each catalog, and a part of theirs in one is a `no_match`.

### Numbers
- These could mean two things, so they're unreadable too: a lone deviation (`25 -0.1`), a fraction
  of anything but inches, a percentage of a temperature, an undeclared comma and a date, such as
  `2027-01-02`.
- A unit after a pair is for both numbers, as in `-40 to 100 C`, and a bare rating in a cell of its
  own is in its column's unit. But a bare number is unreadable where its unit is in doubt:
  - It's a size whose tolerance is in another unit than its column.
  - It ends a pair that has an unusual unit on its first number, as in `25 +5%/-0.1`, or in
    `-40 C to 212` in a column of °F.
  - It's a large deviation after one that has a unit, as in `50 0 mm/-12`.
  - It shares a cell with a rating in an unusual unit, as in `100 bar @ 20 C; 60 @ 120 C` in a
    column of MPa.
  - Joining would give it another cell's unit in place of its column's or its pattern's, as with
    `25.4 mm` and `±.003` in columns of inches.
- One number can't be spread over two cells, so `1` and `1/64` are never joined into `1 1/64`.
- A needless zero is refused after `…` as after three dots, and after a sign or a space too, so
  `0…005` and `-40...+085` are unreadable. So is `.1...5`, but `.1 ...5` and `.1…5` end at 5.
- A length's limits with a slash also need a decimal point in each, and the larger has to be less
  than twice the smaller, so `0.5/1.0` is unreadable.
- A setting may say what a cell can't. A general tolerance may be of any size. A temperature in
  `at`, `derating` or `general_tolerance` may have two deviations, which one in a cell can't, even
  after `@`, and `1 @ 20 C ±5` is read in `derating`. But an unclear dash or three dots in a
  setting, as in `20-80 +5 C`, stops the run.

### Comparing
- An optional rule still blocks if both values are there, and one lacks the range that it needs.
- Ratings that have tolerances are compared low with low and high with high, so `10.5 ±1 bar`
  replaces `10 ±1 bar`, although the two overlap.
- A rating `@ 100 ±10 C` holds from 90 to 110 °C. A rating by temperature is unreadable in a column
  that has a general tolerance. A rating with no temperature can't be compared with one that has
  them, or under a rule with `at`.
- An approval's words aren't trimmed, and no synonym is applied to them. A word or a note that's
  only spaces, of any kind, is blank.
- An empty list of `stand_ins` is refused wherever a full one would be. `null` in place of the list
  or of a note is the same as leaving it out.
- A needed attribute that's required and missing isn't unchecked. It blocks by itself, and leaves
  the chain usable. A needed word that passes by a stand-in of its own has passed.
- A word never stands in for itself, even where a loop leads back to it.

### The report and the list of offers
- The report follows their catalog's order, and a part of ours that matches nothing has no row. Our
  stand-ins count toward a row's place even in a direction that `details` leaves out. Unchecked
  attributes don't count, so a part that wasn't checked may be offered ahead of one that passed.
- A number in `details` that had to be rounded begins with `~`. Temperatures of ratings are in °C.
- `remarks` tells only of our words that stand in for theirs, even for an equivalent.
- A cell that a spreadsheet would run as a formula begins with `'`. Nothing else is done for a
  spreadsheet: a part number such as `00123` is written as it is, and there's no byte-order mark.
- `--out` is written whole or not at all, and can't be one of the inputs.
