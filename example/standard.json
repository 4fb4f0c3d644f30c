{
  "max_spacing_m": 2,
  "twist_lengths_m": [2, 6],
  "tolerances": {"wide_gauge_mm": 10, "tight_gauge_mm": 4, "cant_mm": 10, "top_mm": 10, "alignment_mm": 10, "twist_mm": [8, 16]},
  "bands": [
    {
      "speed_kmh": 50,
      "urgency": "routine",
      "limits": {"wide_gauge_mm": 15, "tight_gauge_mm": 6, "cant_mm": 15, "top_mm": 14, "alignment_mm": 14, "twist_mm": [11, 22]}
    },
    {
      "speed_kmh": 30,
      "urgency": "priority",
      "limits": {"wide_gauge_mm": 20, "tight_gauge_mm": 8, "cant_mm": 20, "top_mm": 20, "alignment_mm": 20, "twist_mm": [13, 28]}
    },
    {
      "speed_kmh": 10,
      "urgency": "urgent",
      "limits": {"wide_gauge_mm": 30, "tight_gauge_mm": 10, "cant_mm": 30, "top_mm": 28, "alignment_mm": 30, "twist_mm": [16, 34]}
    }
  ],
  "repair_days": {"routine": 90, "priority": 28, "urgent": 7, "immediate": 0},
  "zones": {"margin_m": 10, "sign_interval_m": 5, "shortest_m": 30}
}
