// Reads resort.json, which has what stays the same from day to day.
import json { Json }
import ./clocks { Offset }
import ./fields { Mistakes, Name, TypedTime }
import ./routine { Meal, Routine, Service, Venue }
import ./schedule { Allowances, Length, TransferTimes }

pub const file_name = "resort.json"

pub data Resort { name: Text, offset: Offset, times: TransferTimes, routine: Routine }

data ResortEntry is Json {
  name: Name,
  island_minutes_ahead_of_airport: Offset,
  transfers: TransferTimes,
  allowances: Allowances,
  bill: VenueEntry,
  meals: MealEntries,
}

data MealEntries is Json { breakfast: VenueEntry?, lunch: VenueEntry?, dinner: VenueEntry? }

data VenueEntry is Json { venue: Name, opens: TypedTime, closes: TypedTime, minutes: Length }
  where opens.minute + minutes <= closes.minute, "has to be open for at least its minutes"

fn VenueEntry.to_venue(self) -> Venue {
  Venue { name: @venue, opens: @opens.minute, closes: @closes.minute, minutes: @minutes }
}

fn MealEntries.service(self, meal: Meal) -> Service? {
  entry = try match meal {
    :breakfast => @breakfast
    :lunch => @lunch
    :dinner => @dinner
  }

  Service { meal, venue: entry.to_venue() }
}

pub fn parse(text: Str) -> Resort {
  entry = json.decode_strict<ResortEntry>(text) catch e {
    fail Mistakes { messages: ["{file_name}: {e}"] }
  }

  Resort {
    name: entry.name,
    offset: entry.island_minutes_ahead_of_airport,
    times: entry.transfers,
    routine: Routine {
      allowances: entry.allowances,
      bill_desk: entry.bill.to_venue(),
      services: Meal.all.filter_map(meal => entry.meals.service(meal)),
    },
  }
}
