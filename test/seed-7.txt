Seed 7, after rejecting 1 set that missed a date.

The board:
┌───┬───┬───┬───┬───┬───┐
│Jan│Feb│Mar│Apr│May│Jun│
├───┼───┼───┼───┼───┼───┤
│Jul│Aug│Sep│Oct│Nov│Dec│
├───┼───┼───┼───┼───┼───┼───┐
│ 1 │ 2 │ 3 │ 4 │ 5 │ 6 │ 7 │
├───┼───┼───┼───┼───┼───┼───┤
│ 8 │ 9 │10 │11 │12 │13 │14 │
├───┼───┼───┼───┼───┼───┼───┤
│15 │16 │17 │18 │19 │20 │21 │
├───┼───┼───┼───┼───┼───┼───┤
│22 │23 │24 │25 │26 │27 │28 │
├───┼───┼───┼───┴───┴───┴───┘
│29 │30 │31 │
└───┴───┴───┘

The pieces, which may be turned and flipped:
┌───────┐       ┌───┐   ┌───┐           ┌───┐   ┌───────┐               ┌───┐
│ a   a │       │ b │   │ c │           │ d │   │ e   e │               │ f │
│       │       │   │   │   │       ┌───┘   │   └───┐   └───┐   ┌───────┘   │
│ a   a │       │ b │   │ c │       │ d   d │       │ e   e │   │ f   f   f │
│       │   ┌───┘   │   │   └───┐   │       │       │   ┌───┘   │   ┌───────┘
│ a   a │   │ b   b │   │ c   c │   │ d   d │       │ e │       │ f │
└───────┘   └───┐   │   └───┐   │   └───────┘       └───┘       └───┘
                │ b │       │ c │
                └───┘       └───┘

┌───┐   ┌───┐           ┌───┐
│ g │   │ g │           │ h │
│   └───┘   │           │   │
│ g   g   g │           │ h │
└───────────┘   ┌───────┘   │
                │ h   h   h │
                └───────────┘

The 366 dates have 11,980 solutions in all.
The cruellest day is October 6, with 1 solution:
┌───────┬───┬───────────┐
│ g   g │ e │ d   d   d │
│   ┌───┘   ├───┐       │
│ g │ e   e │Oct│ d   d │
│   └───┐   └───┼───┬───┼───┐
│ g   g │ e   e │ c │ 6 │ b │
├───────┼───────┤   ├───┘   │
│ a   a │ f   f │ c │ b   b │
│       ├───┐   │   └───┐   │
│ a   a │ h │ f │ c   c │ b │
│       │   │   └───┐   │   │
│ a   a │ h │ f   f │ c │ b │
├───────┘   ├───────┴───┴───┘
│ h   h   h │
└───────────┘
