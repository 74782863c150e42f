# Lot 7, Miller's Addition

                   [Ada Miller, died 1920]
                              | 1921-03-04 will
                  +-----------+-----------+
     1/2 of share |                       | 1/2 of share
             [Ben Miller]            [Cora Hale]
                  |                       |
        +---------+                       | 1948-02-02 deed (Book 31, p. 9)
        |         | 1930-06-01 deed       | half of her share
        |         | 1/4 of whole          |
        |    [Dan Ortiz]             [Eve Hale]
        |         | 1952-10-15 deed
        |         | 1/3 of share
        +----+----+
             |
        [Ben Miller]
