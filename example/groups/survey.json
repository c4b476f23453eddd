{
  "first_night": "2027-01-01",
  "nights": 1096,
  "seed": 1,
  "site": { "latitude": -30.24, "longitude": -70.75 },
  "night_sun_altitude": -18,
  "telescope": {
    "min_altitude": 30,
    "min_moon_distance": 30,
    "slew_degrees_per_second": 1.5,
    "settle_seconds": 5,
    "filter_change_seconds": 120
  },
  "filters": [
    { "name": "g", "exposure_seconds": 90, "depth": 23.6, "sky_brightness": 22.2, "extinction": 0.20, "share": 2 },
    { "name": "r", "exposure_seconds": 90, "depth": 23.2, "sky_brightness": 21.2, "extinction": 0.12, "share": 3 },
    { "name": "i", "exposure_seconds": 90, "depth": 22.7, "sky_brightness": 20.5, "extinction": 0.09, "share": 3 },
    { "name": "z", "exposure_seconds": 90, "depth": 22.1, "sky_brightness": 19.6, "extinction": 0.07, "share": 2 }
  ],
  "weather": {
    "closed_fraction": [0.08, 0.08, 0.10, 0.20, 0.35, 0.40, 0.38, 0.35, 0.28, 0.20, 0.14, 0.10],
    "thin_cloud_fraction": 0.3,
    "thin_cloud_max_loss": 0.8,
    "cloud_hours": 18,
    "median_seeing": 0.8,
    "seeing_scatter": 0.25,
    "seeing_hours": 3
  },
  "pair_window": { "min_gap_seconds": 1200, "max_gap_seconds": 3600 },
  "revisit_nights": 3,
  "groups": [
    { "name": "wide", "share": 4 },
    { "name": "deep", "filters": ["g", "r", "i"], "depth_goals": { "g": 27.5, "r": 27.5 }, "revisit_nights": 2, "max_hours": 1200 }
  ],
  "strategies": [
    { "name": "unshared", "weights": { "depth": 3, "evenness": 2, "revisit": 1, "pair": 3, "filter_share": 0.03, "move": 2, "filter_change": 0.3 } },
    { "name": "shared", "weights": { "depth": 3, "evenness": 2, "revisit": 1, "pair": 3, "filter_share": 0.03, "group_share": 0.2, "move": 2, "filter_change": 0.3 } }
  ]
}
