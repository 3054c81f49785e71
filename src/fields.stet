// The kinds of value that people type into the input files, and what's said when one is wrong.
import time
import unicode
import ./clocks { DayMinute, Instant, Offset, TravelDate, WallClock }

// Each message names the file, and the line or field, that has to be mended.
pub data Mistakes { messages: List<Text> }

// A name is printed within a line, so it can't hold a line break or turn the text around it.
pub type Name = Text
  where not unicode.trim(it).is_empty(), "can't be blank",
    is_one_line(it), "can't hold line breaks or control characters"

fn is_one_line(text: Str) -> Bool { not text.chars.any(char => char.is_unsafe_to_print()) }

// A time of day as it was typed, before it's tied to a date and a clock.
pub type TypedTime { pub readonly minute: DayMinute }

pub TypedTime is Shown {
  fn text(self) -> Text { "{(@minute / 60).zero_pad(2)}:{(@minute % 60).zero_pad(2)}" }
}

pub TypedTime is FromText {
  misfit = "must be a time on the 24-hour clock, such as 09:30"
  fn read(text: Str) -> TypedTime? { TypedTime { minute: try clocks.parse_time(text) } }
}

// A date and a time on the island's clock.
pub data IslandTime { date: TravelDate, typed: TypedTime }

pub IslandTime is Shown {
  fn text(self) -> Text { "{@date} {@typed}" }
}

pub IslandTime is FromText {
  misfit = "must be a date and a time on the 24-hour clock, such as 2027-01-10 08:00"
  fn read(text: Str) -> IslandTime? {
    (day, some(clock)) = text.cut(' ') else return none
    IslandTime {
      date: try TravelDate.of(try time.Date.parse(day)),
      typed: TypedTime { minute: try clocks.parse_time(clock) },
    }
  }
}

pub fn IslandTime.instant(self, offset: Offset) -> Instant {
  WallClock.island.instant(@date.day_number(), @typed.minute, offset)
}

// What names are compared by, so that "ek 653" is "EK653".
pub fn code(name: Str) -> Text { unicode.words(unicode.name_key(name)).join("") }

// Makes one host or stop out of names that differ only in case or spacing.
pub data Spellings { by_key: Map<Text, Text> = Map() }

pub fn Spellings.first(edit self, name: Str) -> Text { @by_key.get_or_insert(code(name), name) }
