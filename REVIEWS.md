# Reviews

## 2027-01-09, of 004ae21

I read all of the program, and ran the built command on:
- about 100 small charts, with labels that wrap, odd dates, fractions and names, slanted and crossing lines, forks, joins, estates and reservations
- good and bad values of `--acres`, a chart that's cut short, doubled, linked or has CR LF, its own report, a full disk and several time zones
- 12,000 damaged copies of the examples. None crashed it, and in the 1,500 that it read, each row's acres were exact and each table totalled one
- a family tree of 20,000 people (6 s), 5,000 trades, and a name that forks and rejoins 4,000 times (1 s)

I found two bugs. Neither is in `--acres`.

### Bug 1: a share that wraps onto a second row can pass the whole property

```
[Ada]
 | 1921 deed, an undivided one-half interest in
 | the whole property
[Ben]
```

**Right answer:** refuse the chart. README.md says that a share "that seems to run over two [rows], as `half of` does over `the whole`, is refused". Listing the line as incomplete would be safe too, and is what the same words get on one row. The deed is for half, so Ben can't have it all.

**What it did:** `Ben 1`, `No gaps`, exit 0. Ada's half is gone.

These do the same, with `No gaps`, where Ada owns the whole:

| Upper row | Lower row | Ben gets | The label says |
|-|-|-|-|
| `1921 deed, half of her entire` | `whole property` | 1 | 1/2, though rule 8 would list it |
| `1921 deed, a third of Ada's remaining` | `half of the whole` | 1/2 | 1/6 |
| `1921 deed, all save` | `1/4 of whole` | 1/4 | 3/4 |
| `1921 deed, all in surface and` | `half of share in minerals` | no surface | all of the surface |

NOTES.md gives some of the words at a break that get it refused, and an earlier ticket said of notes to "guess no further". But here the end of a share is applied as if it were all of it, and README.md promises a refusal.

### Bug 2: buying from two co-owners at once gets false gaps

```
[Ben, holds 1/8]  [Cora, holds 1/2]  [Dan, holds 3/8]
 |                 |                  |
 +-----------------+------------------+
                   | 1930-06-01 deed, 1/4 of whole each
                  [Ben]
```

**Right answer:** Ben 5/8, Cora 1/4, Dan 1/8, `No gaps`, exit 0, as when `1/4 of whole` is written on Cora's line and on Dan's. README.md says to use `each` below a join, that a line to the giver's own name "just carries the name down the page", and that an order is listed where it "could matter". No order changes these owners.

**What it did:** the right owners, but exit 1 and three gaps. One is `Ben gives 1/4 of the whole to Ben, but holds only 1/8`. The other two, both at 4:22, ask whether this `came after the transfer at 4:22`. Those two also come with `1/2 of share each` and `all each`, where nobody gives too much, though plain `all` has no gaps.

### For the owner to decide

Each follows README.md or NOTES.md, but could mislead an examiner with no warning. Should it be a gap, or refused?

1. **A reservation that's drawn on the seller's own branch is ignored.** Amos's 1919 deed forks, with `all` to Carl and `reserving 1/2 of share in minerals` down to `[Amos]`. Carl gets all of the minerals, and the reservation isn't even printed. NOTES.md's reason, that "they keep everything anyway", isn't true at a fork. `retains the minerals` there is ignored too.
2. **Once a share names one estate, a note about the other does nothing.** `all in surface, and half of the minerals` leaves all of the minerals with the seller. So do `all in surface (and minerals)`, and `all in surface` over `and all in minerals`.
3. **A note that narrows a reservation does nothing.** After `all`, `reserving 1/2 of share (oil and gas)` keeps half of the surface too, and so does `in the oil and gas` on the row below the reservation. With `all, reserving all, for life`, the seller stays sole owner, and the buyer shows only as a transfer of 0 in her chain.
4. **A remark on `holds` is dropped, and isn't printed.** `[Ada, holds 1/2 (minerals only)]` starts her with half of the surface too.
5. **A label on the left that begins with `#` makes its row a comment.** With `#4411 (except the mill) |` below `1921, all`, everything passes and the note isn't printed.
6. **A share can run across its line, or on into a note.** `half of | the whole` passes the whole. `half of the whole property` over `that she owns` passes half of the whole, though she owns only half.
7. **A number of four digits that begins a part is taken for the year.** On a line with no other date, `1500 dollars, all` is applied in 1500, and `deed, Book` over `1204, all` in 1204.

You've already settled that `mortgage, all` and `all, save the mill` pass everything, and that `[Ben, dec'd]` is a person like any other. They still do, and he's listed as a present owner.
