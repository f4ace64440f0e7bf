{"budget": 1000.50,
 "channels": [
   {"name": "TV", "min_buy": 200, "max_spend": 900,
    "curve": {"type": "hill", "saturation": 50, "half_spend": 400, "steepness": 2.5}},
   {"name": "Radio", "curve": {"type": "logistic", "saturation": 9, "midpoint": 0, "width": 5}},
   {"name": "Print", "curve": {"type": "points", "points": [[0, 0], [10, 1], [20, 4.5]]}}],
 "groups": [
   {"name": "Broadcast", "limit": 700, "channels": ["TV", "Radio"]},
   {"name": "Agency", "limit": 800, "channels": ["tv", "Print", "Print"]}]}
