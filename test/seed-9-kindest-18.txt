Seed 9, set 18, the kindest of 18.

The board:
┌───┬───┬───┬───┬───┬───┐
│Jan│Feb│Mar│Apr│May│Jun│
├───┼───┼───┼───┼───┼───┤
│Jul│Aug│Sep│Oct│Nov│Dec│
├───┼───┼───┼───┼───┼───┼───┐
│ 1 │ 2 │ 3 │ 4 │ 5 │ 6 │ 7 │
├───┼───┼───┼───┼───┼───┼───┤
│ 8 │ 9 │10 │11 │12 │13 │14 │
├───┼───┼───┼───┼───┼───┼───┤
│15 │16 │17 │18 │19 │20 │21 │
├───┼───┼───┼───┼───┼───┼───┤
│22 │23 │24 │25 │26 │27 │28 │
├───┼───┼───┼───┴───┴───┴───┘
│29 │30 │31 │
└───┴───┴───┘

The pieces, which may be turned and flipped:
┌───────┐               ┌───┐   ┌───────────┐       ┌───┐           ┌───┐
│ a   a │               │ b │   │ c   c   c │       │ d │           │ e │
│       └───┐   ┌───┐   │   │   │           │       │   └───┐   ┌───┘   │
│ a   a   a │   │ b │   │ b │   │ c   c   c │       │ d   d │   │ e   e │
└───────┐   │   │   └───┘   │   └───────────┘   ┌───┘   ┌───┘   │       │
        │ a │   │ b   b   b │                   │ d   d │       │ e   e │
        └───┘   └───────────┘                   └───────┘       └───────┘

┌───────────────┐   ┌───┐           ┌───────┐
│ f   f   f   f │   │ g │           │ h   h │
│   ┌───────────┘   │   └───┐   ┌───┘   ┌───┘
│ f │               │ g   g │   │ h   h │
└───┘               │   ┌───┘   └───────┘
                    │ g │
                    └───┘

The 366 dates have 29,017 solutions in all.
The cruellest day is November 6, with 4 solutions:
┌───────────┬───────────┐
│ e   e   e │ b   b   b │
│       ┌───┤   ┌───┐   │
│ e   e │ a │ b │Nov│ b │
├───────┘   │   ├───┼───┼───┐
│ a   a   a │ b │ d │ 6 │ f │
│       ┌───┴───┘   ├───┤   │
│ a   a │ d   d   d │ h │ f │
├───────┼───┐   ┌───┘   │   │
│ c   c │ g │ d │ h   h │ f │
│       │   └───┤   ┌───┘   │
│ c   c │ g   g │ h │ f   f │
│       │   ┌───┴───┴───────┘
│ c   c │ g │
└───────┴───┘
