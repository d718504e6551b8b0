# Reviews

## 2027-01-09, of commit 809af44

### What was tried
- 1,200 drawn sets of rules and catalogs, with approvals, loops, needs, optional rules, missing and
  unreadable cells, `--max-blockers` and `--exact-words`, against a model written for this review.
  The report (but for `details`) and the list of offers always agreed with it. The two runs always
  had the same warnings, summary and exit code.
- 420,000 rows of jumbled cells under drawn patterns and settings, with no crash or hang. About 130
  notations and placeholders by hand, which found bugs 1 and 2.
- Each separator, and files that were empty, cut short, doubled, piped or not in UTF-8. `--out`
  through links, onto an input, and where it can't be written. Part numbers that look like formulas.
- Catalogs of 50,000 parts, and loops of 750 approvals. That found bug 3.

### Bugs, worst first

#### 1. A dash between sizes is read as a minus sign, and a far smaller part is offered
The rule is `{"attribute": "x", "must": "fit_within", "unit": "mm"}`, and both catalogs map `x` as
`{"column": "x", "unit": "mm"}`. Our catalog has K8, which is `8 ±0.1`.

| Their cell | What it says | What it was read as |
|-|-|-|
| `20-22 +0.2` | limits, and a lone deviation | -2 to 20.2 mm |
| `25-47-7.5` | a seal's three sizes | -22 to 17.5 mm |
| `24.9-25.1` and `0`, joined by the pattern `{d} {tol}` | limits, and no further tolerance | -0.2 to 24.9 mm |

- **Right answer:** K8 isn't offered, since an 8 mm part fits none of them (rule 1). Each cell should
  be unreadable, with a warning and exit code 1, as NOTES.md says of a notation that could mean two
  things. `20 to 22 +0.2` and `25-47-7` are refused in that way.
- **What it did:** K8 is `ours_replaces_theirs` for each, in the report and in `--offers`, with no
  remark, no warning and exit code 0.

Temperatures have a like fault. Under `cover`, their `-30 +100 +120` (a range and a peak, in °C) is
read as 70 to 90 °C, so our `0 to 90` is offered for it.

#### 2. Two catalogs can agree on `N\A` or `TBD!`
The rule is `{"attribute": "x", "must": "equal"}`, and a part in each catalog has `N\A` for `x`.

- **Right answer:** `no_offer`, as for `N/A`. A missing required value never counts as a pass
  (SPEC.md), and "a placeholder's case, spaces and punctuation don't matter" (NOTES.md).
- **What it did:** The parts are `equivalent`, with no remark, no warning and exit code 0.

The same happens with `TBD!`, `TBD:`, `N/A,`, `'N/A`, `'-`, `"N/A"`, `“TBD”` and `on request!`. It
also does with `#Н/Д` and `#I/T`, which are Excel's `#N/A` in Russian and Danish, although NOTES.md
says that a spreadsheet's error is a value that isn't known.

#### 3. `--offers` takes minutes where a second gives the same output
The family has three rules: `d` must `fit_within` (mm), `t` must `cover` (C), and `p` must
`meet_or_exceed` (bar, from a column in psi). Theirs has 2,000 parts and ours has 50,000, from:

    awk -v n=2000 'BEGIN { print "no,d,t,p"; for (i = 0; i < n; i++)
      printf "P%d,%d ±0.1,-40 to %d,%d @ 68 F; 50 @ 212 F\n", i, 5+i%300, 100+i%7, 80+i%41 }'

- **Right answer:** A few seconds. `--offers --max-blockers 0` took 0.9 s, and its list and its
  summary were the same, byte for byte. README.md gives 30 to 60 s for 25 times as many pairs.
- **What it did:** `--offers` took 105 s. The answer was right, and the ticket asks only that the
  list be no slower than the report, so this matters least.

### For the owner to decide
Each was tried, and gives no warning. Most look deliberate, but could hurt a user.
- **A synonym ignores its catalog's number marks,** and neither README.md nor NOTES.md says so. With
  `"decimal_mark": ","` and `"thousands_mark": "."`, the cell `12.000` is 12,000 rpm. But the synonym
  `{"12.000*": "12.000"}`, which drops a footnote's mark, gives 12 rpm, and our 5,000 rpm part is
  offered for it.
- **A part that wasn't checked is offered before one that passed.** Speed is optional, and theirs is
  9,000 rpm. Our part whose speed is `TBD` is `equivalent`, so it's offered in place of our 12,000
  rpm part. Its remarks do say that speed wasn't checked.
- **`not specified` and `NULL` are blanks.** A tolerance that's `not specified` takes the general
  one. A hot rating that's `NULL` can drop out of the comparison, so the parts are `equivalent` on
  the cold one alone, with no remark.
- **Two catalogs can agree on `k.A.`,** or any other word for "no data" that has no synonym.
- **Ratings with tolerances may overlap.** `10.5 ±1 bar` is offered for `10 ±1 bar`.
- **A catalog that's cut short in its last cell is believed.** Their `12000` rpm, cut to `120` with
  no line ending, gets our 5,000 rpm part.
- **Part numbers such as `00123`, `-012`, `6205E3` and `12-2` are written as they are,** so a
  customer's spreadsheet may turn them into numbers or dates.
- **Approvals' notes reach the customer** in `remarks`. That's the open question in NOTES.md.

## 2027-01-09, second review, of commit 975052c

The code is the same as in the review above, so its three bugs are still open.

### What was tried
- 54,000 pairs of parts with drawn ratings by temperature, derating, `at`, mixed units, patterns and
  number marks, against a model in exact fractions. The blockers always agreed with it, and so did
  152,000 ratings and ranges in `details`, with their `~`.
- About 100 more notations and joined cells by hand, which found bugs 1 and 2.
- Odd part numbers and headers, which found bugs 3 and 4. Repeated columns and JSON names are
  refused, and a byte-order mark is fine.
- A full disk, closed streams, and a run that was killed while it wrote `--out`. No file was harmed.
- 3,000 families, ratings at 30 temperatures, and catalogs of 50,000 parts whose sizes rarely repeat.

### Bugs, worst first

#### 1. A rating's tolerance is added to its temperature, so the part looks stronger
The rule is `{"attribute": "p", "must": "meet_or_exceed", "unit": "bar"}`. Their `p` is a column in
bar, and ours is `{"patterns": ["{p} ±{tol}", "{p}"], "unit": "bar"}`.

    theirs:  no,p                 ours:  no,p,tol
             T1,10 @ 20 C                K3,10 @ 20 C; 6 @ 100 C,5
             T3,6 @ 20 to 105 C

- **Right answer:** K3 is unreadable, with a warning and exit code 1, since "a rating by temperature
  can't have a tolerance" (NOTES.md). `10 ±5 @ 20 C` and a general tolerance are refused in that way.
  K3 may hold just 5 bar at 20 °C, and has no rating above 100 °C, so it replaces neither (rule 5).
- **What it did:** K3 is `ours_replaces_theirs` for both, with no remark, no warning and exit code 0.
  The 5 bar became 5 °C, so K3 is rated up to 105 °C. With `tol` blank, T3 rightly has no offer.

The same happens with the pattern `{p} {tol}` and the cells `10 @ 20 C` and `+0/-4`.

#### 2. `0...005` is read as 0 to 5
The rule is `{"attribute": "x", "must": "fit_within", "unit": "in"}`, and both columns are in inches.
Their radial play is `0...005`, which is README.md's `..` between `0` and `.005`. Ours is
`.010 to .020`.

- **Right answer:** `no_offer`, as for `0 to .005` (rule 1). The cell should be read as that, or be
  unreadable, as `.001...005` is.
- **What it did:** It read 0 to 5 in, and offered our part, with no warning and exit code 0. It
  offers a part of 2 in as well.

#### 3. The customer is offered the part `#REF!`, `NULL` or `-`
The rule is as in bug 2. Their T is `1 ±.01`. We have two rows of that size, the first with the part
number `NULL`, and the second with `K`.

- **Right answer:** The run stops with exit code 2, as it does when that cell is empty. NOTES.md says
  that a blank part number stops the run, and README.md that `NULL` or a dash is a blank.
- **What it did:** `--offers` gave `T,NULL,equivalent,` in place of K, with no warning and exit code
  0. The same happens with `-`, `#REF!`, `#N/A`, `N/A` and `TBD`. With a zero-width space, the offer
  looks empty.

#### 4. A sound catalog is refused if its headings have commas
This is their catalog, with `"decimal_mark": ","` and a size mapped to the column `d, mm`:

    no;d, mm;C, kN, dyn.
    6205;25 0/-0,01;14,8

- **Right answer:** It's read. README.md allows semicolons, tabs and bars, and a cell needs no quotes
  for a comma in such a file. With the heading `C, kN` it is read.
- **What it did:** It stopped with `there's no column "no"` and exit code 2, and did so with 100 rows
  too. The message is untrue, and no setting names the separator. Tabs fail likewise, and bars fail
  even for `no|d, mm|D, mm` over `6205|25 0/-0,01|52`. No wrong offer comes of it.

### For the owner to decide
Each was tried, and gives no warning.
- **Deviations in µm with no unit are taken as mm.** Their `25 0/-10` is 15 to 25 mm, so our 20 mm
  part is offered for it. That's so even with the pattern `{d} mm {tol}` and `"unit": "um"`, which
  README.md calls "the unit of numbers that have none".
- **Limits may be any distance apart.** The thread size `3/4-16` is 0.75 to 16 in, so our 2 in part
  is offered for it.
- **A synonym that's copied with its cell's trailing space never matches,** and isn't refused. With
  `{"k.A. ": null}`, two parts whose cells are `k.A. ` are `equivalent`, against rule 7's intent. A
  synonym also misses a cell that differs only by a no-break space, or by how its `ä` is encoded.
- **A real code may be a placeholder.** Under an optional rule, their lip type `TBC` is taken for "to
  be confirmed", so our `SC` is `equivalent`. Its remarks do say that the lip wasn't checked.
- **Ditto marks can lose a part.** In a tab-separated file where two rows in turn end in a lone `"`,
  the marks act as quotes, and the second part has no row in `--offers`.
- **README.md's 30 to 60 s holds only where sizes repeat.** A release took 179 s for two catalogs of
  50,000 parts with three sizes drawn from 3.00 to 500.00 mm, and 11 s with whole millimeters.
- **The list has no byte-order mark,** without which the `csv` library says that Excel garbles a
  part number such as `Ö-1`.
