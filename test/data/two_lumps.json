{"budget": 1500,
 "channels": [
   {"name": "Cinema", "min_buy": 1000, "curve": {"type": "points", "points": [[1000, 3000]]}},
   {"name": "Posters", "min_buy": 1000, "curve": {"type": "points", "points": [[1000, 2000]]}},
   {"name": "Flyers", "max_spend": 300, "curve": {"type": "points", "points": [[400, 200]]}}],
 "groups": [{"name": "Street", "limit": 1200, "channels": ["Posters", "Flyers"]}]}
