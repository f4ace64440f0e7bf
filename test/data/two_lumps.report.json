{
  "budget": 1500.00,
  "unspent": 200.00,
  "return": 3150.000000,
  "bound": 3150.000000,
  "gap": 0.000000,
  "tolerance_percent": 0.0100,
  "optimal": true,
  "nodes": 5,
  "channels": [
    {
      "name": "Cinema",
      "spend": 1000.00,
      "return": 3000.000000
    },
    {
      "name": "Posters",
      "spend": 0.00,
      "return": 0.000000
    },
    {
      "name": "Flyers",
      "spend": 300.00,
      "return": 150.000000
    }
  ],
  "groups": [
    {
      "name": "Street",
      "spend": 300.00,
      "limit": 1200.00
    }
  ],
  "thresholds": [
    {
      "outlook": "enters",
      "channel": "Posters",
      "budget": 2000.00,
      "spend": 1000.00,
      "replaces": [
        "Flyers"
      ],
      "rough": false
    }
  ]
}
