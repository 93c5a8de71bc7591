{
  "name": "Pilot",
  "weeks": 8,
  "fouling_rate": 10,
  "seed": 3,
  "crews_per_week": 1,
  "crew_changes": [{ "week": 3, "crews": 0 }],
  "zones": [
    { "symbol": "A", "name": "Inlet", "threshold": 85, "weeks_since_cleaning": 1 },
    { "symbol": "B", "name": "The middle pass", "threshold": 99 },
    { "symbol": "C", "name": "Far outlet", "threshold": 60 }
  ],
  "grid": ["AAABBB.", "AA.BBBC", "AABBCCC"]
}
