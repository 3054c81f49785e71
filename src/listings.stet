// Finds a name that a file lists twice. Comparing the rows' dates isn't enough, since around
// midnight one trip has a different date on each clock.
import ./clocks { Instant, TravelDate }
import ./fields

// A row's date as it was written, and the time that the row is about.
pub data Listing { date: TravelDate, starts: Instant, ends: Instant }

fn Listing.repeats(self, other: Listing) -> Bool {
  @date == other.date
    or @starts == other.starts
    or @ends == other.ends
    or (@starts < other.ends and other.starts < @ends)
}

pub data Listings { by_code: Map<Text, List<Listing>> = Map() }

pub spec fn Listings.has(self, code: Text, starts: Instant) -> Bool {
  @by_code.get(code) is some(listed) and any listing in listed { listing.starts == starts }
}

// Returns what's wrong, if the row repeats an earlier one of that name.
pub fn Listings.add(edit self, name: Str, listing: Listing) -> Text? {
  claim if (old self).has(fields.code(name), listing.starts) { result is not none }
  claim @has(fields.code(name), listing.starts)
  claim every code: Text, starts: Instant {
    if (old self).has(code, starts) { @has(code, starts) }
  }

  edit listed = @by_code.get_or_insert(fields.code(name), [])
  repeated = listed.first_where(other => listing.repeats(other))?.date
  listed.push(listing)
  date = try repeated
  if date == listing.date {
    "is listed twice"
  } else {
    "is listed twice: it overlaps the row for {date}"
  }
}
