// The two clocks. All planning is done in Instants, which belong to neither clock and can't be
// printed. To print one, read it on a clock, and the Reading carries that clock's name with it.
import time

pub type WallClock = island | airport

pub const minutes_per_day = 1440

// How many minutes the island's clock is ahead of the airport's.
pub type Offset = Int where -minutes_per_day < it < minutes_per_day

// A length of time in the input. Nothing about a departure takes more than a week.
pub type Minutes = Int where 0 <= it <= 7 * minutes_per_day

// A time of day, in minutes after midnight. 24:00 is the end of the day.
pub type DayMinute = Int where 0 <= it <= minutes_per_day

// The calendar's first and last years are left out, so that there's room to work back and forward.
pub type TravelDate = time.Date where 1 <= it.year <= 9998, "must be in the years 1 to 9998"

// `minute` counts from the start of 1970 on the airport's clock.
pub type Instant { pub readonly minute: Int }

pub Instant is Equal, Ordered

// What a clock shows at some instant.
pub type Reading {
  pub readonly date: time.Date,
  pub readonly clock: WallClock,
  minute_of_day: DayMinute,
}

fn WallClock.lead(self, offset: Offset) -> Int {
  match self {
    :island => offset
    :airport => 0
  }
}

// The instant at which this clock shows that day, counted from the start of 1970, and time.
pub fn WallClock.instant(self, day: Int, minute_of_day: DayMinute, offset: Offset) -> Instant {
  Instant { minute: day * minutes_per_day + minute_of_day - @lead(offset) }
}

pub fn Instant.plus(self, minutes: Int) -> Instant { Instant { minute: @minute + minutes } }

pub fn Instant.minus(self, minutes: Int) -> Instant { Instant { minute: @minute - minutes } }

// The day that a clock shows, counted from the start of 1970.
pub fn Instant.day(self, clock: WallClock, offset: Offset) -> Int {
  (@minute + clock.lead(offset)).floor_div(minutes_per_day)
}

pub fn Instant.on(self, clock: WallClock, offset: Offset) -> Reading {
  claim result.clock == clock and result.minute_of_day < minutes_per_day
  claim result.minutes_shown() == @minute + if clock == :island { offset } else { 0 }

  Reading {
    date: time.Date.from_day_number(@day(clock, offset)),
    clock,
    minute_of_day: (@minute + clock.lead(offset)).floor_mod(minutes_per_day),
  }
}

spec fn Reading.minutes_shown(self) -> Int { @date.day_number() * minutes_per_day + @minute_of_day }

// A time that's given on a clock is shown unchanged on that clock.
pub proof fn reads_back(clock: WallClock, date: TravelDate, minute: DayMinute, offset: Offset) {
  claim clock.instant(date.day_number(), minute, offset).on(clock, offset).minutes_shown()
    == date.day_number() * minutes_per_day + minute
}

// The time and then its clock's name, as in "09:30 island time". There's no other way to print one.
pub fn Reading.labeled(self, island_name: Str, airport_name: Str) -> Text {
  claim result.ends_with(if @clock == :island { island_name } else { airport_name })

  name = match @clock {
    :island => island_name
    :airport => airport_name
  }

  "{(@minute_of_day / 60).zero_pad(2)}:{(@minute_of_day % 60).zero_pad(2)} {name}"
}

// Reads a time on the 24-hour clock, such as 9:30, 09:30 or 24:00.
pub fn parse_time(text: Str) -> DayMinute? {
  (hour_digits, some(minute_digits)) = text.cut(':') else return none
  if hour_digits.size > 2 or minute_digits.size != 2 { return none }
  hour = try hour_digits.parse_digits(10)
  minute = try minute_digits.parse_digits(10)
  if minute > 59 { return none }
  DayMinute.of(hour * 60 + minute)
}
