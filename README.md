# Calendar Puzzle Maker

A command that invents wooden pieces able to expose every date on a calendar board. SPEC.md says
what it's to do.
