// Museums and other sights, and whether a group gets to see them.
import json { Json }
import time { Date }

pub table Weekday | short: Str {
  monday          | "Mon"
  tuesday         | "Tue"
  wednesday       | "Wed"
  thursday        | "Thu"
  friday          | "Fri"
  saturday        | "Sat"
  sunday          | "Sun"
}

pub Weekday is Shown, FromText {
  misfit = "must be a weekday, such as monday"
  fn text(self) -> Text { @name }
  fn read(text: Str) -> Weekday? { Weekday.from_name(text.lower_ascii()) }
}

pub fn weekday_of(date: Date) -> Weekday { Weekday.all[date.weekday() - 1] }

// Day 1 of a stop is the day that the group arrives.
pub type DayOfStop = Size where it >= 1

pub data Visit is Json {
  name: Text,
  day: DayOfStop,
  closed_on: List<Weekday> = [],
  closed_dates: List<Date> = [],
}

// A visit is `left_already` when its stop has been cut so short that the group has gone by its day.
pub type Outcome = open(Date) | closed(Date) | left_already

// Days are numbered from 1 January 1970, which was a Thursday.
pub spec fn Visit.is_closed_on(self, day: Int) -> Bool {
  any weekday in @closed_on { Int(weekday) == (day + Int(Weekday.thursday)).floor_mod(7) }
    or any date in @closed_dates { date.day_number() == day }
}

// Whether a group that arrives and leaves on these days has gone by the visit's day, or finds it
// closed. It can still make a visit on the morning that it leaves.
pub spec fn Visit.is_missed(self, arrival: Int, leaving: Int) -> Bool {
  day = arrival + @day - 1
  day > leaving or @is_closed_on(day)
}

pub fn Visit.outcome(self, arrival: Date, leaving: Date) -> Outcome {
  claim (result is not :open(_)) == @is_missed(arrival.day_number(), leaving.day_number())
  claim match result {
    :open(date) | :closed(date) =>
      date.day_number() == arrival.day_number() + @day - 1 <= leaving.day_number()
    :left_already => arrival.day_number() + @day - 1 > leaving.day_number()
  }

  if @day - 1 > time.days_between(arrival, leaving) { return :left_already }
  date = arrival.plus_days(@day - 1) else panic("the visit is no later than the day of leaving")
  if @closed_on.has(weekday_of(date)) or @closed_dates.has(date) {
    :closed(date)
  } else {
    :open(date)
  }
}
