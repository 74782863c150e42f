// Who is who, who has died, and who the first owners are.
import server/scenarios
import ./tool { run_on, with_gaps }

with scenarios

test "someone unknown, an unconnected name and a future deed are each a gap" {
  drawing = """
    [Ada]
     | 1921 will, two-thirds of her interest
    [? heirs]   [Zoe]
     | 2999 deed, all
    [Ben]
    """
  report = """
    Present owners
      Ada            1/3
      (unexplained)  2/3
      (total)        1

    Gaps
      Unexplained share, at 3:1
        Someone who isn't named is left with 2/3 of the whole.
      Unconnected name, at 3:13
        No line leads to or from Zoe.
      Dated after today, at 4:4
        ? heirs (at 3:1) to Ben is dated 2999. Not applied.

    Chain behind the 1/3 of Ada
      start  Ada                      1    first owner            at 1:1
      1921   Ada -> ? heirs (at 3:1)  2/3  2/3 of a holding of 1  at 2:4, will

    Chain behind the unexplained 2/3 left with ? heirs (at 3:1)
      start  Ada                      1    first owner            at 1:1
      1921   Ada -> ? heirs (at 3:1)  2/3  2/3 of a holding of 1  at 2:4, will

    """
  expect run_on(drawing) == with_gaps(report)
}
