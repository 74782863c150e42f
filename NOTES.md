# Notes

There are no open questions about the spec.

## Rules that must always hold
1. In each estate, the surface and the minerals, the shares and the unexplained remainder add up to exactly one. Nothing is ever rounded.
2. A fraction of a holding is taken from what the giver holds on that date, and a fraction of the whole from the whole property. Neither is mistaken for the other, and one that could be either isn't applied.
3. A transfer that gives or reserves more of an estate than its giver holds is flagged, and moves nothing in that estate. Any other moves exactly what it says, and leaves its giver exactly what it reserves. A share that names one estate never moves the other.
4. Nobody gains or loses a share except by a line that's drawn, and one written deed takes from each giver only once, however often they're drawn. No heir, equal split, date or fraction is ever assumed.
5. Transfers are applied in date order, wherever they are on the page. Where the dates allow it, what a person gives follows what's drawn as leading to them, whether or not their name was carried down.
6. Where no order is listed as uncertain, every order that the dates and lines allow gives the same owners.
7. No transfer or reservation is silently dropped. It's applied, or its line is listed as a gap, or the chart is refused with the place to mend. A transfer passes over an estate only if it's applied or listed in the other.
8. A line to someone else never moves a share, and is always listed, if it has one of the three kinds of note that stop a line (README.md). Those are a note that may keep something back, one that may be part of the share, and one about surface or minerals where the share names no estate.
9. Nobody whose name says "died" or "deceased" is listed as a present owner.
10. From the top of a chain, what its owner starts with and receives, less what they give, is exactly the share in its heading.
11. `--acres` only adds a column to the tables of present owners. A row's acres are exactly its share of the tract, so a table's rows add up to the size that was given.

## Other rules

### Names and first owners
- Invisible characters in a name or a label, such as a soft hyphen, are dropped, and aren't printed, except that marks of direction are refused. A stray comma in a name is dropped too.
- A full stop in a name doesn't stand for a space. So `[J.R. Hale]` is `[JR Hale]`, and isn't `[J. R. Hale]`.
- The date after `died` is only for the reader. Lines to or from someone who has died are applied whatever their dates, since estates are settled later.
- A `died`, `deceased` or `holds` that would be passed over in another part of the brackets is refused, as in `[Ada, holds 1/2 (deceased)]` or `[Ada, died 1920 holds 1/2]`.
- `holds` is refused on a name that a line leads to, or twice for one person. So is a chart whose first owners hold more than the whole, or that has several names on top and no `holds`.
- `holds` has no giver, so its fraction is of the whole even if it's bare, or of "her whole property".

### Lines
- One line can't have two shares, two reservations or two different dates.
- One bar can't both join and fork, but a join can lead down to a fork, which draws a line from each giver to each recipient. Slanted lines that meet in an X do that too, and don't cross.
- Any line to the giver's own name carries it down, even one with a share on it.
- Below a join of someone's own carried name with one other giver's line, a share needs no `each`. It's what that giver gives.
- Two lines from one drawn name that join above a share are one deed, as those from two copies are. So are lines that have no date. Dates that only overlap aren't the same, and lines with no share at all are listed one by one.
- A label above a join of one person's copies can date the deed, and then its notes are printed with it, once each. Other notes there aren't printed, but any that would stop a line stops the deed, even `retains the rest` or a word of a share. A reservation there is on the giver's own line, so it's refused unless it's on another buyer's line too.

### Labels
- A share of zero is refused, and so is a number in other characters, such as ½, outside parentheses. A label in words that isn't understood, such as "the rest", is a note, and leaves its line with no share.
- Parentheses inside a share have to come straight after its fraction, and have just one of the same value, such as `(1/2)`, `(half)`, `(50%)` or `(½)`. Those before the share count too, even beside its date, as in `1921 (p. 9) all`, and so do those before its estate or `each`. Those on another row don't.
- A share or a reservation is refused as broken across rows if the row above it ends in a word such as "of", "but", "her" or "two", or the row below it begins with one such as "of", "except" or "interest". So is a date under "before", "after", "about" or "circa", and a bare year over a month or "acres". A comma at the end of the upper row keeps the two apart.
- A row that begins "in minerals" or "and the surface" is a note, which stops a line whose share names no estate. If the share does name one, that row is refused under a share or a reservation, and so is a row of just "in" or "and".
- The month that gets a bare year refused is its English name, its first three letters or "Sept", in any case. A row of only marks below the year is passed over. Words in parentheses are too, so `1921 (May)` is the year 1921 and `1921 (p. 9) May` is refused. A label on the other side of the line isn't the year's next word.
- "More or less" has to be on one row, with a single space or mark between its words, as in `more-or-less`. In `more, or less`, the "less" stops the line.
- Only "the" can come between `in` and an estate. So `all in her minerals` is a note, as `all each in minerals` is.
- `each` on a reservation makes no difference.
- A note about surface or minerals on the giver's own line is refused beside a line to someone else that names no estate, whatever that line's date, and even if it has no share.

### The order of transfers
- "Today" is the machine's local date. A transfer whose year or month has begun is tried now, even below one that's dated after today.
- Where neither dates nor lines settle the order, a year or a month counts as its first day, and ties go by the giver's place on the page, top to bottom and then left to right.
- Where the dates won't let every transfer follow the lines, whichever goes against them is listed as uncertain. Say Ben gives to Dan in 1921-08, his name is carried down and gives to Cora in 1921, and Cora gives to Eve in 1921-03. Cora's gift follows Ben's to her (rule 5), so that goes before the one to Dan. In any other such clash, a transfer follows the one above it, and the one below goes by its date.
- A line between two transfers settles their order only if it's itself scheduled between them. One that's dated before or after both, or is incomplete, settles nothing. Two transfers whose own dates overlap are listed as uncertain unless a run of such lines joins them, even if a third transfer's date would decide it, or one moves only the surface and the other only the minerals.

### The report
- With two estates, both tables of owners come first, then the gaps, and then each estate's chains. Their headings end in `(surface)` or `(minerals)`.
- A chain's row for a line with a reservation ends as in `all of a holding of 1, reserving 1/2 of the whole`.
- If the branches of one fork together give too much, all of them are flagged, since the chart doesn't say which comes first. In each estate, that gap names only the branches that move it and don't pass over it, and is at the first of those.
- "Has a note that may keep something back" and then "has a note about surface or minerals" are the last of a line's complaints. A line with no share can get both. The other branches of its fork are applied without that line.
- Shares merge in a holder's hands. So what an owner received is traced back through all that each giver had received since last holding nothing.
- Owners are listed by size of share, and then in the order they're drawn. Gaps are in the order they're drawn. At one place, a gap that's listed once comes after each estate's refusals and before its unexplained shares.

### Acres
- The size after `--acres` can have zeros in front, which aren't printed. `--acres` given twice is refused, with exit 2.
- Only exactly one is an `acre`. Less than one is plural as a fraction too, as in `1/3 acres`.
