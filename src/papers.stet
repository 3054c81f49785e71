// All the files that a plan is printed as.
import unicode
import ./handout { Handout, Letter }
import ./host_sheet
import ./jetty_list
import ./plan { Plan }
import ./record { Entry, Record }

pub data Paper { name: Text, text: Text }

pub fn for_plan(plan: Plan, handout: Handout) -> List<Paper> {
  var papers: List<Paper> = [Paper { name: "jetty.txt", text: jetty_list.text(plan) }]
  var taken = Set<Text>()
  shared_days = host_sheet.shared_villas(plan)
  for host in host_sheet.hosts(plan, handout) {
    name = unused_name(edit taken, "hosts/{slug(host)}")
    papers.push(Paper {
      name: "{name}.txt",
      text: host_sheet.text(plan, host, shared_days, handout),
    })
  }

  var saved = Record { parties: [] }
  for Letter { departure, text, .. } in handout.letters {
    date = departure.preparations.leaves_villa.on(:island, plan.schedule().offset).date
    name = unused_name(edit taken, "letters/{date}-villa-{slug(departure.party.villa)}")
    papers.push(Paper { name: "{name}.html", text })
    saved.parties.push(Entry(plan, departure, "{name}.html"))
  }

  saved.parties.extend(handout.left_without_letters)
  papers.push(Paper { name: record.file_name, text: saved.text() })
  papers
}

// Two parties may leave one villa on one day, and neither's letter may replace the other's.
fn unused_name(edit taken: Set<Text>, wanted: Str) -> Text {
  var name: Text = wanted, copies = 1
  while not taken.add(name) {
    copies += 1
    name = "{wanted}_{copies}"
  }

  name
}

// Disks allow 255 bytes in a name, which leaves room for the rest of it.
const max_slug_bytes = 200

// A name's letters and digits in lower case, which any disk can store and tell apart.
fn slug(name: Str) -> Text {
  key = unicode.name_key(name)
  words = unicode.split_where(key, char => not (unicode.is_letter(char) or unicode.is_digit(char)))
  joined = words.filter(word => not word.is_empty()).join("-")
  if joined.is_empty() { "unnamed" } else { joined.first_bytes(max_slug_bytes) }
}

expect slug("Ali  Rasheed") == "ali-rasheed"
expect slug("../A/12") == "a-12"
expect slug("Анна") == "анна"
expect slug("?") == "unnamed"
