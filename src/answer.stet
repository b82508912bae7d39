// What the command prints for --date. Nothing in it depends on the number of threads.
import parallel
import ./advice
import ./calendar { Date }
import ./design { Design, Goal }
import ./hint { Hint }
import ./painting { Layout }
import ./picture
import ./puzzle { Puzzle }
import ./report

// The dates that are asked about.
pub type Dates = all | only(Date)

Dates is Shown {
  fn text(self) -> Text {
    match self {
      :all => "all"
      :only(date) => "{date.month.zero_pad(2)}-{date.day.zero_pad(2)}"
    }
  }
}

pub Dates is FromText {
  misfit = "must be all, or a date that exists, written as MM-DD"

  fn read(text: Str) -> Dates? {
    if text == "all" { :all } else { :only(try calendar.parse(text)) }
  }
}

// `placed` is what's on the board now, or none if that wasn't given.
pub fn of(
  seed: u64,
  goal: Goal,
  chosen: Design,
  dates: Dates,
  placed: Layout?,
  more: Hint,
) -> Text {
  // It names its puzzle in the report's words, and the rest is the help that was asked for.
  spec line = report.first_line(seed, goal, chosen.index)
  claim result == "{line}\n{help_for(chosen.puzzle, dates, placed, more)}"

  "{report.first_line(seed, goal, chosen.index)}\n{help_for(chosen.puzzle, dates, placed, more)}"
}

fn help_for(problem: Puzzle, dates: Dates, placed: Layout?, more: Hint) -> Text {
  // One date's answer is for that date, with the same board and hint.
  claim if dates is :only(date) { result == for_date(problem, date, placed, more) }

  match dates {
    :all => parallel.map(calendar.dates(), date => for_date(problem, date, placed, more)).join("")
    :only(date) => for_date(problem, date, placed, more)
  }
}

fn for_date(problem: Puzzle, date: Date, placed: Layout?, more: Hint) -> Text {
  // The advice is for this date and board, and the hint has no say in it.
  claim before advice.of(advised, day, on_board) {
    identical(advised, problem)
      and day == date
      and if placed is some(layout) {
        on_board == layout
      } else {
        every squares in on_board { squares == 0 }
      }
  }

  // All that's drawn is the hint's part of it.
  claim before picture.of_board(drawn) {
    any advice.of(_, _, _) returned given {
      drawn == hint.shown(given.solution, given.staying, more)
    }
  }

  given = advice.of(problem, date, placed else List.filled(problem.placements.size, u64(0)))
  var text = "{date} has {given.solution_count.with_noun("solution", "solutions")}.\n"
  if not given.take_off.is_empty() {
    text.add("Take off: {given.take_off.map(piece => picture.letter(piece)).join(", ")}.\n")
  }

  if placed is not none {
    text.add("Ways to finish: {given.ways_to_finish.with_commas()}.\n")
  }

  drawn = hint.shown(given.solution, given.staying, more)
  if drawn.any(squares => squares != 0) { text.add(picture.of_board(drawn)) }
  text
}
