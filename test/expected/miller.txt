Present owners
  Ben Miller  1/3
  Cora Hale   1/4
  Eve Hale    1/4
  Dan Ortiz   1/6
  (total)     1

No gaps

Chain behind the 1/3 of Ben Miller
  start       Ada Miller                1     first owner              at 3:20
  1921-03-04  Ada Miller -> Ben Miller  1/2   1/2 of a holding of 1    at 6:6, will
  1930-06-01  Ben Miller -> Dan Ortiz   1/4   1/4 of the whole         at 11:21, deed
  1952-10-15  Dan Ortiz -> Ben Miller   1/12  1/3 of a holding of 1/4  at 14:21, deed

Chain behind the 1/4 of Cora Hale
  start       Ada Miller               1    first owner              at 3:20
  1921-03-04  Ada Miller -> Cora Hale  1/2  1/2 of a holding of 1    at 6:45, will
  1948-02-02  Cora Hale -> Eve Hale    1/4  1/2 of a holding of 1/2  at 10:45, deed (Book 31, p. 9)

Chain behind the 1/6 of Dan Ortiz
  start       Ada Miller                1     first owner              at 3:20
  1921-03-04  Ada Miller -> Ben Miller  1/2   1/2 of a holding of 1    at 6:6, will
  1930-06-01  Ben Miller -> Dan Ortiz   1/4   1/4 of the whole         at 11:21, deed
  1952-10-15  Dan Ortiz -> Ben Miller   1/12  1/3 of a holding of 1/4  at 14:21, deed

Chain behind the 1/4 of Eve Hale
  start       Ada Miller               1    first owner              at 3:20
  1921-03-04  Ada Miller -> Cora Hale  1/2  1/2 of a holding of 1    at 6:45, will
  1948-02-02  Cora Hale -> Eve Hale    1/4  1/2 of a holding of 1/2  at 10:45, deed (Book 31, p. 9)
