# Reviews

## 2027-01-09, of 004ae21

I read all of the program, and ran the built command on:
- about 100 small charts, with labels that wrap, odd dates, fractions and names, slanted and crossing lines, forks, joins, estates and reservations
- good and bad values of `--acres`, a chart that's cut short, doubled, linked or has CR LF, its own report, a full disk and several time zones
- 12,000 damaged copies of the examples. None crashed it, and in the 1,500 that it read, each row's acres were exact and each table totalled one
- a family tree of 20,000 people (6 s), 5,000 trades, and a name that forks and rejoins 4,000 times (1 s)

I found two bugs. Neither is in `--acres`.

### Bug 1: a share that wraps onto a second row can pass the whole property

```
[Ada]
 | 1921 deed, an undivided one-half interest in
 | the whole property
[Ben]
```

**Right answer:** refuse the chart. README.md says that a share "that seems to run over two [rows], as `half of` does over `the whole`, is refused". Listing the line as incomplete would be safe too, and is what the same words get on one row. The deed is for half, so Ben can't have it all.

**What it did:** `Ben 1`, `No gaps`, exit 0. Ada's half is gone.

These do the same, with `No gaps`, where Ada owns the whole:

| Upper row | Lower row | Ben gets | The label says |
|-|-|-|-|
| `1921 deed, half of her entire` | `whole property` | 1 | 1/2, though rule 8 would list it |
| `1921 deed, a third of Ada's remaining` | `half of the whole` | 1/2 | 1/6 |
| `1921 deed, all save` | `1/4 of whole` | 1/4 | 3/4 |
| `1921 deed, all in surface and` | `half of share in minerals` | no surface | all of the surface |

NOTES.md gives some of the words at a break that get it refused, and an earlier ticket said of notes to "guess no further". But here the end of a share is applied as if it were all of it, and README.md promises a refusal.

### Bug 2: buying from two co-owners at once gets false gaps

```
[Ben, holds 1/8]  [Cora, holds 1/2]  [Dan, holds 3/8]
 |                 |                  |
 +-----------------+------------------+
                   | 1930-06-01 deed, 1/4 of whole each
                  [Ben]
```

**Right answer:** Ben 5/8, Cora 1/4, Dan 1/8, `No gaps`, exit 0, as when `1/4 of whole` is written on Cora's line and on Dan's. README.md says to use `each` below a join, that a line to the giver's own name "just carries the name down the page", and that an order is listed where it "could matter". No order changes these owners.

**What it did:** the right owners, but exit 1 and three gaps. One is `Ben gives 1/4 of the whole to Ben, but holds only 1/8`. The other two, both at 4:22, ask whether this `came after the transfer at 4:22`. Those two also come with `1/2 of share each` and `all each`, where nobody gives too much, though plain `all` has no gaps.

### For the owner to decide

Each follows README.md or NOTES.md, but could mislead an examiner with no warning. Should it be a gap, or refused?

1. **A reservation that's drawn on the seller's own branch is ignored.** Amos's 1919 deed forks, with `all` to Carl and `reserving 1/2 of share in minerals` down to `[Amos]`. Carl gets all of the minerals, and the reservation isn't even printed. NOTES.md's reason, that "they keep everything anyway", isn't true at a fork. `retains the minerals` there is ignored too.
2. **Once a share names one estate, a note about the other does nothing.** `all in surface, and half of the minerals` leaves all of the minerals with the seller. So do `all in surface (and minerals)`, and `all in surface` over `and all in minerals`.
3. **A note that narrows a reservation does nothing.** After `all`, `reserving 1/2 of share (oil and gas)` keeps half of the surface too, and so does `in the oil and gas` on the row below the reservation. With `all, reserving all, for life`, the seller stays sole owner, and the buyer shows only as a transfer of 0 in her chain.
4. **A remark on `holds` is dropped, and isn't printed.** `[Ada, holds 1/2 (minerals only)]` starts her with half of the surface too.
5. **A label on the left that begins with `#` makes its row a comment.** With `#4411 (except the mill) |` below `1921, all`, everything passes and the note isn't printed.
6. **A share can run across its line, or on into a note.** `half of | the whole` passes the whole. `half of the whole property` over `that she owns` passes half of the whole, though she owns only half.
7. **A number of four digits that begins a part is taken for the year.** On a line with no other date, `1500 dollars, all` is applied in 1500, and `deed, Book` over `1204, all` in 1204.

You've already settled that `mortgage, all` and `all, save the mill` pass everything, and that `[Ben, dec'd]` is a person like any other. They still do, and he's listed as a present owner.

## 2027-01-09, second review, of 5aabd8b

The program hasn't changed since the review above, so its two bugs are still open, and the numbers here go on from it. I read all of the program and the earlier tickets, and ran the built command on:
- about 90 small charts, with parentheses and punctuation in shares and dates, one person drawn twice, shares on a carried name, near names, pasted characters and other scripts
- 38,000 generated charts with overlapping dates, crossings, carried names, estates and reservations, each also mirrored with box characters and comments. A model of my own tried every order that the dates and lines allow. The owners came from such an order wherever there was one. An uncertain order was listed wherever there was none, or two gave different owners. Every chain added up
- a join of 5,000 sellers, 10,000 deeds in one year, 2,000 sales in odd fractions or percentages, and a line with 5,000 notes. Each took under a second

I found four more bugs, all in how a chart is read.

### Bug 3: words in parentheses inside a share are skipped, and too much passes

```
[Ada, holds 1/2]  [Dan, holds 1/2]
 | 1921 deed, half (of her share) of the whole
[Ben]
```

**Right answer:** list the line as incomplete, as the same words are without the parentheses, or refuse the chart. The deed is for 1/4. Rule 8 says that a fraction that may be of the giver's holding is never applied to the whole property.

**What it did:** Ben 1/2, Dan 1/2, `No gaps`, exit 0. Ada has lost the 1/4 that she kept.

So do `1/2 (of her 1/2) of the whole`, `half of (her half of) the whole` and `half of (her) whole property`. Where Ada owns the whole, `(half of) the whole` passes all of it, and `all, reserving 1/2 (of 1/8) of whole in minerals` keeps 1/2 and not 1/16. An examiner can be led to this: `1/2 of 1/2 of whole` is refused, with the advice to put "any other number in parentheses".

### Bug 4: a month after a year isn't refused if a colon or a semicolon follows it

```
[Ada]
 +--------------------------------+
 | 1921 June: deed, 1/2 of share  | 1921 May: deed, 1/4 of whole
[Ben]                           [Cora]
```

**Right answer:** refuse the chart, as it is without the colons. README.md says that "a bare year whose next word is a month, "acre" or "acres" is refused". With `1921-06` and `1921-05`, Ben gets 3/8.

**What it did:** Ben 1/2, Ada 1/4, Cora 1/4, `No gaps`, exit 0. Both deeds were taken as made at once in 1921. This is the wrong answer that an earlier ticket reported.

`1921 June; deed`, `1921 May?` and `1921 June/July` do the same, and `1200 acres: deed, all` is applied in the year 1200.

### Bug 5: one deed below a join of two copies of its giver is applied twice

```
[Ben]
 +---------+
 |         | 1930 deed, 1/4 of whole
 |       [Dan]
 |         | 1952 deed, all
 |       [Ben]
 +---------+
 | 1960 deed, all
[Cora]
```

**Right answer:** Cora 1, `No gaps`, exit 0, as when `[Ben]` is drawn once more below the join. Ben buys a share back and then sells out, by one deed. README.md says that a name is the same person wherever it's drawn, and that "`all` below a join is clear enough".

**What it did:** the right owner, but exit 1, with a false `Break in the chain` ("Ben gives to Cora, but holds nothing then") and an uncertain order of the deed at 8:4 against itself. An heir who is drawn once under each parent, and then sells both shares, gets the same.

With `1/2 of share`, the line is listed for lacking `each`. With `1/2 of share each`, **Cora gets 3/4 and not 1/2**, and the only gap is that uncertain order. If the second `[Ben]` was carried down from the first, she gets 3/4 with `No gaps`:

```
[Ben]
 +-----+
 |    [Ben]
 +-----+
 | 1960 deed, 1/2 of share each
[Cora]
```

Unlike bug 2, no line here is a gift to the giver's own name.

### Bug 6: some apostrophes and capitals make two people of one

```
[Ada, holds 1/2]  [O'Neil, holds 1/2]
 | 1921, all
[O´Neil]
```

**Right answer:** O'Neil 1. README.md says that a name is the same person "whatever its case, its full stops or its kind of apostrophe".

**What it did:** two owners of 1/2 each, `No gaps`, exit 0. So it does with a backtick, `′` or the full-width apostrophe `＇`, and with the Turkish `[Işık]` and `[IŞIK]`. It's a small bug, since both names are in the table.

### For the owner to decide

These follow README.md or NOTES.md. The first six give `No gaps`, and could mislead. Should each be a gap, or refused?

8. **A month before its year is only a note.** `June, 1921` and `May, 1921` give bug 4's wrong owners, and so does `June` on the row above `1921`. `June 1921` is refused with the advice to "put commas between the parts", which leads straight there. `1921 or before` is applied in 1921.
9. **A father and a son of one name are one person, though their deaths differ.** `[John Hale, died 1920]` leaves 1/4 to `[John Hale, died 1960]` and 1/4 to Mary, and the son leaves `all` to Cora. She gets 3/4, and the father's unexplained half isn't listed.
10. **Initials can spell someone else.** `[A.L. Hale]` and `[Al Hale]` are one person, and the report never mentions Al.
11. **A first owner's fraction without `holds` is ignored.** Alone on the top row, `[Ada (1/2)]`, `[Ada, owns half]` and `[Ada, died 1920 holding 1/2]` each start with the whole. The last remark isn't printed.
12. **A title that passes through `[?]` has no gap,** once the unknown person has given `all`.
13. **A deed that's dated before the purchase above it is applied to the giver's older share.** Ben holds 1/2, buys the rest in 1950, and below that gives `all` in 1905, a slip for 1955. He keeps 1/2.
14. **A share on a carried name counts as a gift.** `2/5 of whole each`, above a fork to Ben, Cora and Ada's own name, is flagged as 6/5, and nothing passes. So is `all, reserving 1/2 of share` beside a branch to herself that shows the `1/2 of share` she keeps. Whoever mends bug 2 will need this answer.
15. **Two harmless charts are refused.** One has a sale's date above a fork and the buy-back's date below the join, so the carried name between them "is already dated". The other has an invisible left-to-right mark (U+200E), which NOTES.md's line on invisible characters seems to say is dropped.
