{
  "minimum_gap_seconds": 1800,
  "patch_degrees": 1,
  "telescopes": [
    {
      "name": "wide",
      "url": "http://127.0.0.1:8701/wide",
      "field_degrees": 3.2,
      "exposure_seconds": 120,
      "turn_seconds_per_degree": 1,
      "settle_seconds": 10,
      "parked_at": {"ra": 190, "dec": -20}
    },
    {
      "name": "quick",
      "url": "http://127.0.0.1:8701/quick",
      "field_degrees": 1,
      "exposure_seconds": 60,
      "turn_seconds_per_degree": 0.25,
      "settle_seconds": 5,
      "parked_at": {"ra": 180, "dec": -30}
    }
  ],
  "patches": [
    {"name": "a1", "ra": 197, "dec": -25},
    {"name": "a2", "ra": 197, "dec": -24},
    {"name": "a3", "ra": 197, "dec": -23},
    {"name": "a4", "ra": 197, "dec": -22},
    {"name": "a5", "ra": 197, "dec": -21},
    {"name": "b1", "ra": 230, "dec": 10},
    {"name": "b2", "ra": 230, "dec": 11},
    {"name": "b3", "ra": 230, "dec": 12},
    {"name": "c1", "ra": 210, "dec": -5}
  ]
}
