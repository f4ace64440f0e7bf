{
  "budget": 150000,
  "channels": [
    {"name": "Search", "min_buy": 1000,
     "curve": {"type": "hill", "saturation": 160000, "half_spend": 25000, "steepness": 1.4}},
    {"name": "Social", "min_buy": 5000,
     "curve": {"type": "hill", "saturation": 120000, "half_spend": 30000, "steepness": 2.5}},
    {"name": "Online video", "min_buy": 10000,
     "curve": {"type": "logistic", "saturation": 150000, "midpoint": 40000, "width": 9000}},
    {"name": "TV", "min_buy": 80000,
     "curve": {"type": "hill", "saturation": 420000, "half_spend": 140000, "steepness": 3.5}},
    {"name": "Radio", "min_buy": 15000, "max_spend": 60000,
     "curve": {"type": "points", "points": [[10000, 4000], [30000, 42000], [60000, 60000]]}},
    {"name": "Print", "min_buy": 20000,
     "curve": {"type": "logistic", "saturation": 40000, "midpoint": 30000, "width": 8000}}
  ],
  "groups": [
    {"name": "Digital", "limit": 140000, "channels": ["Search", "Social", "Online video"]},
    {"name": "Video", "limit": 260000, "channels": ["Online video", "TV"]}
  ]
}
