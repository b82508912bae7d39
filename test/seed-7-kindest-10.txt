Seed 7, set 3, the kindest of 10.

The board:
┌───┬───┬───┬───┬───┬───┐
│Jan│Feb│Mar│Apr│May│Jun│
├───┼───┼───┼───┼───┼───┤
│Jul│Aug│Sep│Oct│Nov│Dec│
├───┼───┼───┼───┼───┼───┼───┐
│ 1 │ 2 │ 3 │ 4 │ 5 │ 6 │ 7 │
├───┼───┼───┼───┼───┼───┼───┤
│ 8 │ 9 │10 │11 │12 │13 │14 │
├───┼───┼───┼───┼───┼───┼───┤
│15 │16 │17 │18 │19 │20 │21 │
├───┼───┼───┼───┼───┼───┼───┤
│22 │23 │24 │25 │26 │27 │28 │
├───┼───┼───┼───┴───┴───┴───┘
│29 │30 │31 │
└───┴───┴───┘

The pieces, which may be turned and flipped:
    ┌───────┐   ┌───────────┐   ┌───────────┐       ┌───────────┐
    │ a   a │   │ b   b   b │   │ c   c   c │       │ d   d   d │
┌───┘       │   │           │   │       ┌───┘   ┌───┘   ┌───────┘
│ a   a   a │   │ b   b   b │   │ c   c │       │ d   d │
└───┐   ┌───┘   └───────────┘   └───────┘       └───────┘
    │ a │
    └───┘

┌───┐           ┌───────────────┐   ┌───────┐       ┌───┐
│ e │           │ f   f   f   f │   │ g   g │       │ h │
│   └───────┐   └───┐   ┌───────┘   └───┐   │       │   │
│ e   e   e │       │ f │               │ g │       │ h │
│   ┌───────┘       └───┘               │   │   ┌───┘   │
│ e │                                   │ g │   │ h   h │
└───┘                                   │   │   └───────┘
                                        │ g │
                                        └───┘

The 366 dates have 38,673 solutions in all.
The cruellest day is September 2, with 13 solutions:
┌───────────┬───────────┐
│ c   c   c │ b   b   b │
│       ┌───┤           │
│ c   c │Sep│ b   b   b │
├───┬───┼───┼───────────┼───┐
│ d │ 2 │ a │ e   e   e │ f │
│   ├───┘   └───┐   ┌───┘   │
│ d │ a   a   a │ e │ f   f │
│   └───┐       │   ├───┐   │
│ d   d │ a   a │ e │ g │ f │
├───┐   ├───────┴───┘   │   │
│ h │ d │ g   g   g   g │ f │
│   └───┴───┬───────────┴───┘
│ h   h   h │
└───────────┘
