Present owners
  Sam Poe        1/3
  Tom Roe        1/4
  (unexplained)  5/12
  (total)        1

Gaps
  Unexplained share, at 3:5
    No first owner is shown for 1/6 of the whole.
  Unexplained share, at 3:5
    Ida Roe has died, and nothing applied passes on 1/8 of the whole. No heir is assumed.
  Incomplete line, at 6:39
    Ida Roe to May Roe doesn't say whether its fraction is "of share" or "of whole". Not applied.
  More than the giver holds, at 6:54
    1911-05: Sam Poe gives 1/2 of the whole to Lee Ames, but holds only 1/3. Not applied.
  Break in the chain, at 8:54
    1925: Lee Ames gives to Kit Ames, but holds nothing then. Not applied.
  Unexplained share, at 10:9
    Someone who isn't named is left with 1/8 of the whole.

Chain behind the 1/3 of Sam Poe
  start  Sam Poe  1/3  first owner  at 3:43

Chain behind the 1/4 of Tom Roe
  start  Ida Roe             1/2  first owner              at 3:5
  1900   Ida Roe -> Tom Roe  1/4  1/2 of a holding of 1/2  at 6:21, will

Chain behind the unexplained 1/8 left with Ida Roe
  start  Ida Roe                 1/2  first owner              at 3:5
  1900   Ida Roe -> ? (at 10:9)  1/8  1/4 of a holding of 1/2  at 9:12, will
  1900   Ida Roe -> Tom Roe      1/4  1/2 of a holding of 1/2  at 6:21, will

Chain behind the unexplained 1/8 left with ? (at 10:9)
  start  Ida Roe                 1/2  first owner              at 3:5
  1900   Ida Roe -> ? (at 10:9)  1/8  1/4 of a holding of 1/2  at 9:12, will
