// How many solutions each date has.
import ./calendar { Date, Day, Month }

pub const slot_count = 12 * 31

// There's a count for every month and day that the board can show. Those that aren't dates, such as
// February 30, are never read.
pub type Tally { counts: [Size; slot_count] = [0; slot_count] }

Tally is Equal

pub fn Tally.new() -> Tally {
  claim every date: Date { result.solutions_on(date) == 0 }

  Tally {}
}

pub fn Tally.solutions_on(self, date: Date) -> Size { @counts[slot(date.month, date.day)] }

pub fn Tally.total(self) -> Int {
  claim result == calendar.dates().sum(date => @solutions_on(date))

  calendar.dates().sum(date => @solutions_on(date))
}

pub fn Tally.record(edit self, month: Month, day: Day) {
  claim every date: Date {
    @solutions_on(date)
      == (old self).solutions_on(date) + if date.month == month and date.day == day { 1 } else { 0 }
  }

  @counts[slot(month, day)] += 1
}

pub fn Tally.add(edit self, other: Tally) {
  claim every date: Date {
    @solutions_on(date) == (old self).solutions_on(date) + other.solutions_on(date)
  }

  for at in 0..slot_count { @counts[at] += other.counts[at] }
}

pub fn Tally.cruellest(self) -> Date {
  // No date has fewer solutions, and every earlier date has more.
  claim every date: Date { @solutions_on(result) <= @solutions_on(date) }
  claim every date: Date {
    if is_earlier(date, result) { @solutions_on(result) < @solutions_on(date) }
  }

  var worst = Date { month: 1, day: 1 }
  for at in 0..slot_count {
    (month, day) = (at / 31 + 1, at % 31 + 1)
    if day <= calendar.days_in(month) and @counts[at] < @solutions_on(worst) {
      worst = Date { month, day }
    }
  }

  worst
}

pub fn slot(month: Month, day: Day) -> Int { (month - 1) * 31 + day - 1 }

pub spec fn is_earlier(a: Date, b: Date) -> Bool {
  a.month < b.month or (a.month == b.month and a.day < b.day)
}

// Each solution that a date gains adds just one to the total, so none is left out or added twice.
pub proof fn each_date_is_in_the_total_once(before: Tally, after: Tally, changed: Date) {
  require differ_only_on(before, after, changed)
  claim after.total() - before.total() == after.solutions_on(changed) - before.solutions_on(changed)

  sums_differ_only_on(before, after, changed, calendar.dates())
}

spec fn differ_only_on(before: Tally, after: Tally, changed: Date) -> Bool {
  every date: Date {
    date == changed or after.solutions_on(date) == before.solutions_on(date)
  }
}

proof fn sums_differ_only_on(before: Tally, after: Tally, changed: Date, dates: [Date]) {
  require differ_only_on(before, after, changed)
  decreases dates.size
  claim dates.sum(date => after.solutions_on(date)) - dates.sum(date => before.solutions_on(date))
    == dates.count_of(changed) * (after.solutions_on(changed) - before.solutions_on(changed))

  if not dates.is_empty() {
    sums_differ_only_on(before, after, changed, dates[..dates.size - 1])
  }
}
