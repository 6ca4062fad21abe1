// What a hired box costs, and when it may go back. The day of hire is charged, and the day that the
// lessor accepts the box isn't.
import sql { Row }
import time { Date }
import ./terms { DailyRent, MinimumDays, Usd }

pub data Hire {
  hired_on: Date,
  daily_rent: DailyRent,
  minimum_days: MinimumDays,
  returned_on: Date? = none,
}

pub Hire is Row

// Returns how many days had been charged when `day` began.
pub fn Hire.days_charged(self, day: Date) -> Size {
  spec start = @hired_on.day_number()
  spec elapsed = max(day.day_number() - start, 0)
  claim match @returned_on {
    none => result == elapsed
    some(accepted) => result == min(elapsed, max(accepted.day_number() - start, 0))
  }

  days = time.days_between(@hired_on, day)
  if @returned_on is some(accepted) and time.days_between(accepted, day) > 0 {
    return max(time.days_between(@hired_on, accepted), 0)
  }

  max(days, 0)
}

pub fn Hire.rent(self, day: Date) -> Usd {
  claim result == @daily_rent * @days_charged(day)

  @daily_rent * @days_charged(day)
}

// However long after acceptance the rent is asked for, it's what it was on that day.
pub proof fn rent_stops_on_acceptance(hire: Hire, accepted: Date, later: Date) {
  require hire.returned_on == some(accepted), accepted.day_number() <= later.day_number()
  claim hire.rent(later) == hire.rent(accepted)
}

// Returns how many days of the minimum rental period are left. At 0, the box may go back.
pub fn Hire.minimum_days_left(self, today: Date) -> Size {
  claim (result == 0) == (today.day_number() - @hired_on.day_number() >= @minimum_days)

  max(@minimum_days - time.days_between(@hired_on, today), 0)
}
