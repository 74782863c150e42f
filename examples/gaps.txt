# The north meadow

    [Ida Roe, holds 1/2, died 1899]       [Sam Poe, holds 1/3]
                  │ 1900 will                      │
         ┌────────┼─────────────────┐              │ 1911-05 deed
         │        │ 1/2 of share    │ 1/4          │ 1/2 of whole
         │    [Tom Roe]         [May Roe]     [Lee Ames]
         │                                         │ 1925, all
         │ 1/4 of share                       [Kit Ames]
        [?]
