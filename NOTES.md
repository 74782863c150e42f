# Notes

## Open questions
SPEC.md is silent on these. Each has the answer that the program gives today.

- **What is a drawing?** A plain text file, with names in brackets and lines made of characters. Scans and pictures aren't read.
- **What becomes of a transfer of more than its giver holds?** None of it is applied, and the giver keeps the share. In many places such a deed passes whatever the giver had, but that would be reducing it.
- **What if the branches of one fork together give too much?** All of them are flagged, since the chart doesn't say which comes first.
- **What is "unexplained"?** Whatever the first owners aren't shown to hold, and whatever is left with someone who has died or isn't named.

## Rules that must always hold
1. The shares, with the unexplained remainder, add up to exactly one. Nothing is ever rounded.
2. A fraction of a holding is taken from what the giver holds on that date, and a fraction of the whole from the whole property. Neither is mistaken for the other.
3. A transfer of more than its giver holds is flagged, and moves nothing. Any other moves exactly what it says.
4. Nobody gains or loses a share except by a line that's drawn. No heir, equal split, date or fraction is ever assumed.
5. Transfers are applied in date order, wherever they are on the page.
6. No line or label is silently dropped. It's applied, or listed as a gap, or the chart is refused with the place to mend.
