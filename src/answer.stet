// What the command prints for --date. Nothing in it depends on the number of threads.
import parallel
import ./calendar { Date }
import ./picture
import ./preference
import ./puzzle { Puzzle }

// The dates that are asked about.
pub type Dates = all | only(Date)

Dates is Shown {
  fn text(self) -> Text {
    match self {
      :all => "all"
      :only(date) => "{date.month.zero_pad(2)}-{date.day.zero_pad(2)}"
    }
  }
}

pub Dates is FromText {
  misfit = "must be all, or a date that exists, written as MM-DD"

  fn read(text: Str) -> Dates? {
    if text == "all" { :all } else { :only(try calendar.parse(text)) }
  }
}

pub fn of(problem: Puzzle, dates: Dates) -> Text {
  match dates {
    :all => parallel.map(calendar.dates(), date => for_date(problem, date)).join("")
    :only(date) => for_date(problem, date)
  }
}

fn for_date(problem: Puzzle, date: Date) -> Text {
  solutions = problem.every_solution(date)
  layout =
    preference.choose(problem.placements, solutions) else panic("a design exposes every date")
  "{date} has {solutions.size.with_noun("solution", "solutions")}.\n" + picture.of_board(layout)
}
