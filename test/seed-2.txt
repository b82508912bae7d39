Seed 2, after rejecting 2 sets that missed a date.

The board:
┌───┬───┬───┬───┬───┬───┐
│Jan│Feb│Mar│Apr│May│Jun│
├───┼───┼───┼───┼───┼───┤
│Jul│Aug│Sep│Oct│Nov│Dec│
├───┼───┼───┼───┼───┼───┼───┐
│ 1 │ 2 │ 3 │ 4 │ 5 │ 6 │ 7 │
├───┼───┼───┼───┼───┼───┼───┤
│ 8 │ 9 │10 │11 │12 │13 │14 │
├───┼───┼───┼───┼───┼───┼───┤
│15 │16 │17 │18 │19 │20 │21 │
├───┼───┼───┼───┼───┼───┼───┤
│22 │23 │24 │25 │26 │27 │28 │
├───┼───┼───┼───┴───┴───┴───┘
│29 │30 │31 │
└───┴───┴───┘

The pieces, which may be turned and flipped:
    ┌───┐       ┌───────────┐           ┌───┐       ┌───────┐   ┌───────┐
    │ a │       │ b   b   b │           │ c │       │ d   d │   │ e   e │
┌───┘   │       │           │           │   │   ┌───┘       │   │   ┌───┘
│ a   a │       │ b   b   b │           │ c │   │ d   d   d │   │ e │
│       └───┐   └───────────┘   ┌───────┘   │   └───────────┘   │   └───┐
│ a   a   a │                   │ c   c   c │                   │ e   e │
└───────────┘                   └───────────┘                   └───────┘

┌───┐           ┌───────┐       ┌───────────┐
│ f │           │ g   g │       │ h   h   h │
│   └───────┐   └───┐   │       └───┐   ┌───┘
│ f   f   f │       │ g │           │ h │
└───┐   ┌───┘       │   └───┐       └───┘
    │ f │           │ g   g │
    └───┘           └───────┘

The 366 dates have 10,947 solutions in all.
The cruellest day is April 6, with 1 solution:
┌───────────┬───┬───────┐
│ c   c   c │Apr│ d   d │
│   ┌───────┼───┘       │
│ c │ g   g │ d   d   d │
│   │   ┌───┴───────┬───┼───┐
│ c │ g │ a   a   a │ 6 │ f │
├───┘   │       ┌───┴───┘   │
│ g   g │ a   a │ f   f   f │
├───────┼───┐   ├───┐   ┌───┤
│ b   b │ h │ a │ e │ f │ e │
│       │   └───┤   └───┘   │
│ b   b │ h   h │ e   e   e │
│       │   ┌───┴───────────┘
│ b   b │ h │
└───────┴───┘
