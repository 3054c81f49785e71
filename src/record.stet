// What's saved with the papers, so that they can be revised once they've been handed out.
import json { Json }
import time
import ./clocks { TravelDate }
import ./fields { IslandTime, Name }
import ./schedule { Guests, RunName }

pub const file_name = ".departure-record.json"

// A run's name and date, as runs.csv had them.
pub data ListedRun { name: RunName, date: TravelDate }

pub type ListedRuns = List<ListedRun> where it.size > 0

// A party and its runs, as they were spelled then.
pub data Entry {
  villa: Name,
  name: Name,
  flight_date: TravelDate,
  guests: Guests? = none,  // the seats that it has on each run, which older papers don't give
  host: Name,
  runs: ListedRuns,
  leaves_on: time.Date,  // by the island's clock, as keep_date is
  given_at: IslandTime?,
  has_left: Bool,
  letter: Text?,  // Its file. A party that has left is remembered even if it has none.
}

// Those with a letter are in the summary's order.
pub data Record { parties: List<Entry> }

pub Record is Json { is_saved = true }

pub fn Record.text(self) -> Text { "{json.encode(self)}\n" }

pub fn parse(text: Str) -> Record { json.decode_saved<Record>(text) }
