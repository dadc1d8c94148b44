import ./samples { date }

const june = YearEnd { month: 6, day: 30 }

expect june.year_of(date("2027-06-30")) == 2027
expect june.year_of(date("2027-07-01")) == 2028
expect june.year_of(date("2028-01-01")) == 2028
expect YearEnd { month: 12, day: 31 }.year_of(date("2027-12-31")) == 2027

expect june.last_full_year(date("2030-06-29")) == 2029
expect june.last_full_year(date("2030-06-30")) == 2030
expect june.last_full_year(date("2031-01-15")) == 2030
expect june.last_full_year(date("9999-12-31")) == 9999
expect YearEnd { month: 2, day: 28 }.last_full_year(date("2028-02-29")) == 2028
