# Notes

## Open questions
- Above a join of one person's copies, should `retains the rest` go on stopping the deed below? The ticket says that a note there still stops it, so it does, and so does a word of a share (rule 18). With the name drawn at the join, both are harmless.
- Should a reservation above such a join be the deed's? It's refused, as it would be with the name drawn there, since it may have been meant for a sale further up.

## Rules that must always hold
1. In each estate, the surface and the minerals, the shares and the unexplained remainder add up to exactly one. Nothing is ever rounded.
2. A fraction of a holding is taken from what the giver holds on that date, and a fraction of the whole from the whole property. Neither is mistaken for the other.
3. A transfer that gives or reserves more of an estate than its giver holds is flagged, and moves nothing in that estate. Any other moves exactly what it says.
4. Nobody gains or loses a share except by a line that's drawn. No heir, equal split, date or fraction is ever assumed.
5. Transfers are applied in date order, wherever they are on the page.
6. No transfer is silently dropped. It's applied, or listed as a gap, or the chart is refused with the place to mend. It passes over an estate only if it's applied or listed in the other.
7. Nobody whose name says "died" or "deceased" is listed as a present owner.
8. A fraction that may be of the giver's holding is never applied to the whole property.
9. Where the dates allow it, what a person gives follows what's drawn as leading to them, whether or not their name was carried down. But a transfer whose year or month has begun is tried now, even below one that's dated after today.
10. Where no order is listed as uncertain, every order that the dates and lines allow gives the same owners.
11. From the top of a chain, what its owner starts with and receives, less what they give, is exactly the share in its heading.
12. A line to someone else whose note has one of the words that keep something back (README.md) never moves a share, and is always listed. A reservation, which is `reserving` and then a share, isn't a note.
13. A share that names one estate never moves the other.
14. An applied reservation leaves its giver exactly what it says.
15. A line to someone else whose note says "mineral", "minerals" or "surface" never moves a share unless its own share names an estate.
16. A row's acres are exactly its share of the tract, so a table's rows add up to the size that was given.
17. `--acres` only adds a column to the tables of present owners. The owners, their order, their fractions, the gaps, the chains and the exit code are the same with it and without it.
18. A line to someone else never moves a share if a note on it has one of the words of a share (README.md) outside parentheses.
19. No reservation is silently ignored. It's on a line to someone else, which is applied with it or listed, or the chart is refused.
20. One written deed takes from each giver only once, however often they're drawn.

## Other rules
- A drawing is a plain text file, with names in brackets and lines made of characters. Scans and pictures aren't read.
- None of a transfer of more than its giver holds is applied, and the giver keeps the share. In many places such a deed passes whatever the giver had, but that would be reducing it.
- If the branches of one fork together give too much, all of them are flagged, since the chart doesn't say which comes first. In each estate, that gap names only the branches that move it and don't pass over it, and is at the first of those.
- "Unexplained" is whatever the first owners aren't shown to hold, and whatever is left with someone who has died or isn't named.
- Where neither dates nor lines settle the order, a year or a month counts as its first day, and ties go by the giver's place on the page, top to bottom and then left to right.
- Where the dates won't let every transfer follow the lines, whichever goes against them is listed as uncertain. Say Ben gives to Dan in 1921-08, his name is carried down and gives to Cora in 1921, and Cora gives to Eve in 1921-03. Cora's gift follows Ben's to her (rule 9), so that goes before the one to Dan. In any other such clash, a transfer follows the one above it, and the one below goes by its date.
- A line between two transfers settles their order only if it's itself scheduled between them. One that's dated before or after both, or is incomplete, settles nothing. Two transfers whose own dates overlap are listed as uncertain unless a run of such lines joins them, even if a third transfer's date would decide it.
- The order of a transfer of only the surface and one of only the minerals is listed as uncertain like any other, though it can't change who owns what.
- Any line to the giver's own name carries it down, even one with a share on it.
- "Today" is the machine's local date. A year or a month that has begun isn't in the future.
- The date after `died` is only for the reader. Lines to or from someone who has died are applied whatever their dates, since estates are settled later.
- A `died`, `deceased` or `holds` that would be passed over in another part of the brackets is refused, as in `[Ada, holds 1/2 (deceased)]` or `[Ada, died 1920 holds 1/2]`.
- Invisible characters in a name or a label, such as a soft hyphen, are dropped, and aren't printed, except that marks of direction are refused. A stray comma in a name is dropped too.
- A full stop in a name is ignored, and doesn't stand for a space. So `[J.R. Hale]` is `[JR Hale]`, and isn't `[J. R. Hale]`.
- `holds` is refused on a name that a line leads to, or twice for one person. So is a chart whose first owners hold more than the whole, or that has several names on top and no `holds`.
- `holds` has no giver, so its fraction is of the whole even if it's bare, or of "her whole property".
- A share of zero is refused, and so is a number in other characters, such as ½, outside parentheses. A label in words that isn't understood, such as "the rest", is a note, and leaves its line with no share.
- Parentheses inside a share have to come straight after its fraction, and have just one of the same value, such as `(1/2)`, `(half)`, `(50%)` or `(½)`. Those before the share count too, even beside its date, as in `1921 (p. 9) all`, and so do those before its estate or `each`. Those on another row don't.
- A share is refused as broken across rows if the row above it ends in a word such as "of", "but", "her" or "two", or the row below it begins with one such as "of", "except" or "interest". So is a date under "before", "after", "about" or "circa", and a bare year over a month or "acres". A comma at the end of the upper row keeps the two apart.
- The month that gets a bare year refused is its English name, its first three letters or "Sept", in any case. A row of only marks below the year is passed over. Words in parentheses are too, so `1921 (May)` is the year 1921 and `1921 (p. 9) May` is refused. A label on the other side of the line isn't the year's next word.
- "More or less" has to be on one row, with a single space or mark between its words, as in `more-or-less`. In `more, or less`, the "less" stops the line.
- "Has a note that may keep something back" and then "has a note about surface or minerals" are the last of a line's complaints. A line with no share can get both. The other branches of its fork are applied without that line.
- Only "the" can come between `in` and an estate, and `each` comes after it. So `all in her minerals` and `all each in minerals` are notes.
- A reservation is refused as broken across rows where a share would be. A row that begins "in minerals" or "and the surface" is a note, which stops a line whose share names no estate. If the share does name one, that row is refused under a share or a reservation, and so is a row of just "in" or "and".
- A reservation that's only on lines to the giver's own name is refused even where there's no fork. A note there about surface or minerals is refused beside a line to someone else that names no estate, whatever that line's date, and even if it has no share.
- `each` on a reservation makes no difference.
- A transfer of 0 is in chains like any other, even if its recipient held nothing else then.
- One line can't have two shares, two reservations or two different dates. One bar can't both join and fork, but a join can lead down to a fork, which draws a line from each giver to each recipient. Slanted lines that meet in an X do that too, and don't cross.
- Below a join of someone's own carried name with one other giver's line, a share needs no `each`. It's what that giver gives.
- Lines from copies of one person are one deed if they join above its share and have the same date, or none. So are two lines from one drawn name. Dates that only overlap aren't the same, and lines with no share at all are still listed one by one.
- A label above such a join can date the deed, and then its notes are printed with it, once each. Other notes there aren't printed, but any that would stop a line stops the deed, even `retains the rest` or a word of a share. A reservation there is on the giver's own line, and isn't the deed's.
- Shares merge in a holder's hands. So what an owner received is traced back through all that each giver had received since last holding nothing.
- Owners are listed by size of share, and then in the order they're drawn. Gaps are in the order they're drawn. At one place, a gap that's listed once comes after each estate's refusals and before its unexplained shares.
- The size after `--acres` needs a digit on each side of its point, so `.5` and `5.` are refused. Zeros in front are allowed, and aren't printed.
- `--acres` given twice is refused, with exit 2.
- Only exactly one is an `acre`. Less than one is plural as a fraction too, as in `1/3 acres`.
