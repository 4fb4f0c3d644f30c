# What the scripts here share. This has no #! line, so that it isn't run as a test itself.

# Writes standard.json, with the max_spacing_m that's given. It has just one band.
write_standard_with_spacing() {
  cat > standard.json <<END
{
  "max_spacing_m": $1,
  "twist_lengths_m": [2, 6],
  "tolerances": {"wide_gauge_mm": 10, "tight_gauge_mm": 4, "cant_mm": 10, "top_mm": 10,
                 "alignment_mm": 10, "twist_mm": [8, 16]},
  "bands": [
    {"speed_kmh": 50, "urgency": "routine",
     "limits": {"wide_gauge_mm": 15, "tight_gauge_mm": 6, "cant_mm": 15, "top_mm": 14,
                "alignment_mm": 14, "twist_mm": [11, 22]}}
  ],
  "repair_days": {"routine": 90, "priority": 28, "urgent": 7, "immediate": 0},
  "zones": {"margin_m": 10, "sign_interval_m": 5, "shortest_m": 30}
}
END
}

# Takes a name for what's checked, what was found, and what it should be.
expect() {
  [ "$2" = "$3" ] || { echo "$1: expected $3, but got $2"; exit 1; }
}
