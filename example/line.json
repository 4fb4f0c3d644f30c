{
  "from_m": 0,
  "to_m": 400,
  "speed_kmh": 50,
  "gauge_mm": 1435,
  "chord_m": 10,
  "curves": [
    {
      "from_m": 150,
      "to_m": 250,
      "direction": "right",
      "radius_m": 200,
      "cant_mm": 45,
      "widening_mm": 3,
      "transition_in_m": 30,
      "transition_out_m": 30
    }
  ]
}
