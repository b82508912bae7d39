Seed 445, set 3, the kindest of 5.

The board:
┌───┬───┬───┬───┬───┬───┐
│Jan│Feb│Mar│Apr│May│Jun│
├───┼───┼───┼───┼───┼───┤
│Jul│Aug│Sep│Oct│Nov│Dec│
├───┼───┼───┼───┼───┼───┼───┐
│ 1 │ 2 │ 3 │ 4 │ 5 │ 6 │ 7 │
├───┼───┼───┼───┼───┼───┼───┤
│ 8 │ 9 │10 │11 │12 │13 │14 │
├───┼───┼───┼───┼───┼───┼───┤
│15 │16 │17 │18 │19 │20 │21 │
├───┼───┼───┼───┼───┼───┼───┤
│22 │23 │24 │25 │26 │27 │28 │
├───┼───┼───┼───┴───┴───┴───┘
│29 │30 │31 │
└───┴───┴───┘

The pieces, which may be turned and flipped:
    ┌───┐       ┌───────────┐   ┌───────────┐   ┌───────────────┐
    │ a │       │ b   b   b │   │ c   c   c │   │ d   d   d   d │
┌───┘   │       │       ┌───┘   │   ┌───────┘   └───────┐   ┌───┘
│ a   a │       │ b   b │       │ c │                   │ d │
│       └───┐   └───────┘       │   │                   └───┘
│ a   a   a │                   │ c │
└───────────┘                   └───┘

    ┌───┐       ┌───────┐   ┌───┐               ┌───┐
    │ e │       │ f   f │   │ g │               │ h │
┌───┘   │       └───┐   │   │   │       ┌───────┘   │
│ e   e │           │ f │   │ g │       │ h   h   h │
└───┐   └───┐   ┌───┘   │   │   └───┐   └───────┐   │
    │ e   e │   │ f   f │   │ g   g │           │ h │
    └───────┘   └───────┘   └───┐   │           └───┘
                                │ g │
                                └───┘

The 366 dates have 14,941 solutions in all.
The cruellest day is September 5, with 4 solutions:
┌───────┬───────────────┐
│ b   b │ d   d   d   d │
│       ├───┬───┐   ┌───┤
│ b   b │Sep│ h │ d │ e │
│   ┌───┴───┘   ├───┤   └───┐
│ b │ h   h   h │ 5 │ e   e │
├───┴───────┐   ├───┘   ┌───┤
│ f   f   f │ h │ e   e │ c │
│   ┌───┐   ├───┴───────┤   │
│ f │ a │ f │ g   g   g │ c │
├───┘   ├───┘   ┌───────┘   │
│ a   a │ g   g │ c   c   c │
│       └───┬───┴───────────┘
│ a   a   a │
└───────────┘
