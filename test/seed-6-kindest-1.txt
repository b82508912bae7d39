Seed 6, set 1, the kindest of 1.

The board:
┌───┬───┬───┬───┬───┬───┐
│Jan│Feb│Mar│Apr│May│Jun│
├───┼───┼───┼───┼───┼───┤
│Jul│Aug│Sep│Oct│Nov│Dec│
├───┼───┼───┼───┼───┼───┼───┐
│ 1 │ 2 │ 3 │ 4 │ 5 │ 6 │ 7 │
├───┼───┼───┼───┼───┼───┼───┤
│ 8 │ 9 │10 │11 │12 │13 │14 │
├───┼───┼───┼───┼───┼───┼───┤
│15 │16 │17 │18 │19 │20 │21 │
├───┼───┼───┼───┼───┼───┼───┤
│22 │23 │24 │25 │26 │27 │28 │
├───┼───┼───┼───┴───┴───┴───┘
│29 │30 │31 │
└───┴───┴───┘

The pieces, which may be turned and flipped:
┌───────┐   ┌───────┐           ┌───────────┐   ┌───────┐       ┌───────────┐
│ a   a │   │ b   b │           │ c   c   c │   │ d   d │       │ e   e   e │
│       │   │       │   ┌───────┘   ┌───────┘   │       └───┐   │   ┌───┐   │
│ a   a │   │ b   b │   │ c   c   c │           │ d   d   d │   │ e │   │ e │
└───┐   │   │       │   └───────────┘           └───────────┘   └───┘   └───┘
    │ a │   │ b   b │
    │   │   └───────┘
    │ a │
    └───┘

┌───────────┐   ┌───────┐   ┌───┐
│ f   f   f │   │ g   g │   │ h │
│   ┌───────┘   │       │   │   └───────┐
│ f │           │ g   g │   │ h   h   h │
│   │           └───────┘   └───────────┘
│ f │
└───┘

The 366 dates have 29,339 solutions in all.
The cruellest day is June 14, with 5 solutions:
┌───┬───────┬───────┬───┐
│ c │ g   g │ d   d │Jun│
│   │       │       └───┤
│ c │ g   g │ d   d   d │
│   └───┬───┴───────┬───┴───┐
│ c   c │ b   b   b │ e   e │
├───┐   │           │   ┌───┤
│ h │ c │ b   b   b │ e │14 │
│   │   ├───┬───────┤   └───┤
│ h │ c │ f │ a   a │ e   e │
│   └───┤   │       └───────┤
│ h   h │ f │ a   a   a   a │
├───────┘   ├───────────────┘
│ f   f   f │
└───────────┘
