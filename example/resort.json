{
  "name": "Coral Crescent Resort",
  "island_minutes_ahead_of_airport": 60,
  "transfers": {
    "connection_minutes": 15,
    "boat_to_check_in_minutes": 10,
    "seaplane_to_check_in_minutes": 25,
    "longest_journey_minutes": 720
  },
  "allowances": {
    "boarding_minutes": 15,
    "villa_to_jetty_minutes": 10,
    "luggage_minutes": 20,
    "longest_meal_gap_minutes": 240
  },
  "bill": { "venue": "Palm Lounge", "opens": "07:00", "closes": "22:00", "minutes": 15 },
  "meals": {
    "breakfast": { "venue": "Lagoon Terrace", "opens": "06:30", "closes": "10:30", "minutes": 45 },
    "lunch": { "venue": "Beach Grill", "opens": "12:00", "closes": "15:00", "minutes": 60 },
    "dinner": { "venue": "Reef House", "opens": "18:30", "closes": "22:30", "minutes": 75 }
  }
}
