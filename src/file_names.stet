// Names the files of the run sheets and the letters.
import time
import unicode

// The names that have been given so far. Two parties may leave one villa on one day, and neither's
// letter may replace the other's.
pub type FileNames { taken: Set<Text> }

pub fn FileNames.new() -> FileNames { FileNames { taken: Set() } }

pub fn FileNames.for_sheet(edit self, host: Str) -> Text { "{@unused("hosts/{slug(host)}")}.txt" }

pub fn FileNames.for_letter(edit self, date: time.Date, villa: Str) -> Text {
  "{@unused("letters/{date}-villa-{slug(villa)}")}.html"
}

fn FileNames.unused(edit self, wanted: Str) -> Text {
  var name: Text = wanted, copies = 1
  while not @taken.add(name) {
    copies += 1
    name = "{wanted}_{copies}"
  }

  name
}

// Disks allow 255 bytes in a name, which leaves room for the rest of it.
const max_slug_bytes = 200

// A name's letters and digits in lower case, which any disk can store and tell apart.
fn slug(name: Str) -> Text {
  key = unicode.name_key(name)
  words = unicode.split_where(key, char => not (unicode.is_letter(char) or unicode.is_digit(char)))
  joined = words.filter(word => not word.is_empty()).join("-")
  if joined.is_empty() { "unnamed" } else { joined.first_bytes(max_slug_bytes) }
}

expect slug("Ali  Rasheed") == "ali-rasheed"
expect slug("../A/12") == "a-12"
expect slug("Анна") == "анна"
expect slug("?") == "unnamed"
