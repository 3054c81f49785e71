// All that a letter says. Each language has to word every case, so none can fall back to English.
import time
import ../timeline { Action }

pub type Phrase =
  | title
  | villa(Text)
  | replaces_earlier
  | greeting(name: Text)
  | introduction
  | be_ready  // comes before a date and a time
  | date(time.Date)
  | island_time  // comes after a time
  | airport_time
  | step(Action)
  | clocks_differ(on_island: Text, at_airport: Text)  // the arrival at the airport, on each clock
  | clocks_agree
  | closing
  | signature(host: Text)
