# Notes

## Open questions about the spec
Each has an answer for now, which is the cautious one where there was a choice.

1. **Does an equal rating "exceed" the original's?** It does here. Otherwise no two rated parts
   could ever be equivalent.
2. **What is a dimension with no tolerance?** It's a missing tolerance, so it blocks a `fit`. Read
   as exact, it would fit inside any range.
3. **At which temperatures are ratings compared?** At all for which the original is rated, unless
   the rule names the temperatures of service. A rating follows a straight line between two listed
   temperatures, and doesn't exist outside them.
4. **How near is a near miss?** Neither direction works, and one of them is blocked by a single
   attribute. An option allows more.
5. **Should one unreadable cell stop the run?** It doesn't here. It blocks its part, is reported,
   and makes the exit code 1.

## Rules that must always hold
1. A replacement's whole tolerance range fits within the original's.
2. No rounding ever decides a match: 1 in is 25.4 mm, and the last digit counts.
3. A missing required value never counts as a pass, and nor does a value that can't be read.
4. Parts are called equivalent only when each can replace the other.
5. A replacement is never weaker than the original, at any temperature that's compared.
6. Every substitution and near miss is listed, with exactly the attributes that block it.
