// School years. Each is named by the calendar year in which it ends, and begins the day after the
// one before it, so every date is in exactly one.
import json { Json }
import time { Date }

// A school year as a caller writes it. Four digits keep "27" from being taken for a year.
pub type Year = Int where 1000 <= it <= 9999

// The last day of every school year. 2001 isn't a leap year, so this can't be February 29.
pub data YearEnd { month: time.Month, day: time.Day } where day <= time.days_in_month(2001, month)
pub YearEnd is Json

// Whether the last day of school year `year` is on or before `date`.
pub spec fn YearEnd.ends_by(self, year: Int, date: Date) -> Bool {
  year < date.year
    or (year == date.year and (@month < date.month or (@month == date.month and @day <= date.day)))
}

// Whether school year `year` is over when `date` begins.
pub spec fn YearEnd.ends_before(self, year: Int, date: Date) -> Bool {
  @ends_by(year, date) and (date.year, date.month, date.day) != (year, @month, @day)
}

// Whether the school year that `today` is in ends on or before `date`.
pub spec fn YearEnd.current_year_ends_by(self, today: Date, date: Date) -> Bool {
  @ends_by(if @ends_before(today.year, today) { today.year + 1 } else { today.year }, date)
}

pub fn YearEnd.year_of(self, date: Date) -> Int {
  // It's the first school year that isn't over.
  claim every year: Int { (year < result) == @ends_before(year, date) }

  if (date.month, date.day) <= (@month, @day) { date.year } else { date.year + 1 }
}

// Returns the last school year that's supported from its first day to its last.
pub fn YearEnd.last_full_year(self, support_ends: Date) -> Int {
  claim every year: Int { (year <= result) == @ends_by(year, support_ends) }

  if (support_ends.month, support_ends.day) >= (@month, @day) {
    support_ends.year
  } else {
    support_ends.year - 1
  }
}

pub proof fn no_day_goes_unsupported(year_end: YearEnd, support_ends: Date, day: Date) {
  claim if year_end.year_of(day) <= year_end.last_full_year(support_ends) { day <= support_ends }
}

// The other claims rest on `ends_by` and `ends_before`, so this ties them to the order of dates.
pub proof fn years_end_in_date_order(year_end: YearEnd, last_day: Date, date: Date) {
  require last_day.month == year_end.month and last_day.day == year_end.day

  claim year_end.ends_by(last_day.year, date) == (last_day <= date)
  claim year_end.ends_before(last_day.year, date) == (last_day < date)
}
