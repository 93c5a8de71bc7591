{
  "name": "North basin",
  "weeks": 26,
  "fouling_rate": 4.5,
  "seed": 7,
  "crews_per_week": 1,
  "crew_changes": [
    { "week": 13, "crews": 0 },
    { "week": 14, "crews": 0 }
  ],
  "zones": [
    { "symbol": "A", "name": "Inlet", "threshold": 85, "weeks_since_cleaning": 4 },
    { "symbol": "B", "name": "First pass", "threshold": 82, "weeks_since_cleaning": 6 },
    { "symbol": "C", "name": "Turn", "threshold": 78, "weeks_since_cleaning": 5 },
    { "symbol": "D", "name": "Second pass", "threshold": 78, "weeks_since_cleaning": 2 },
    { "symbol": "E", "name": "Polishing", "threshold": 72.5, "weeks_since_cleaning": 7 },
    { "symbol": "F", "name": "Outlet", "threshold": 70, "weeks_since_cleaning": 3 }
  ],
  "grid": [
    "AAAAAAAAAAAAAAAABBBBBBBBBBBBBBBBBBBBBBCCCCCCC...",
    "AAAAAAAAAAAAAAAABBBBBBBBBBBBBBBBBBBBBBCCCCCCCCC.",
    "AAAAAAAAAAAAAAAABBBBBBBBBBBBBBBBBBBBBBCCCCCCCCC.",
    "AAAAAAAAAAAAAAAABBBBBBBBBBBBBBBBBBBBBBCCCCCCCCCC",
    "AAAAAAAAAAAAAAAABBBBBBBBBBBBBBBBBBBBBBCCCCCCCCCC",
    "AAAAAAAAAAAAAAAABBBBBBBBBBBBBBBBBBBBBBCCCCCCCCCC",
    "AAAAAAAAAAAAAAAABBBBBBBBBBBBBBBBBBBBBBCCCCCCCCCC",
    "AAAAAAAAAAAAAAAABBBBBBBBBBBBBBBBBBBBBBCCCCCCCCCC",
    "AAAAAAAAAAAAAAAABBBBBBBBBBBBBBBBBBBBBBCCCCCCCCCC",
    "AAAAAAAAAAAAAAAABBBBBBBBBBBBBBBBBBBBBBCCCCCCCCCC",
    "......................................CCCCCCCCCC",
    "FFFFFFFFFFEEEEEEEEEEEEEDDDDDDDDDDDDDDDCCCCCCCCCC",
    "FFFFFFFFFFEEEEEEEEEEEEEDDDDDDDDDDDDDDDCCCCCCCCCC",
    "FFFFFFFFFFEEEEEEEEEEEEEDDDDDDDDDDDDDDDCCCCCCCCCC",
    "FFFFFFFFFFEEEEEEEEEEEEEDDDDDDDDDDDDDDDCCCCCCCCCC",
    "FFFFFFFFFFEEEEEEEEEEEEEDDDDDDDDDDDDDDDCCCCCCCCCC",
    "FFFFFFFFFFEEEEEEEEEEEEEDDDDDDDDDDDDDDDCCCCCCCCCC",
    "FFFFFFFFFFEEEEEEEEEEEEEDDDDDDDDDDDDDDDCCCCCCCCCC",
    "FFFFFFFFFFEEEEEEEEEEEEEDDDDDDDDDDDDDDDCCCCCCCCC.",
    "FFFFFFFFFFEEEEEEEEEEEEEDDDDDDDDDDDDDDDCCCCCCCCC.",
    "FFFFFFFFFFEEEEEEEEEEEEEDDDDDDDDDDDDDDDCCCCCCC..."
  ]
}
