{
  "settings": [
    {"name": "hold=10ms", "target": 12},
    {"name": "hold=50ms", "target": 12},
    {"name": "hold=200ms", "target": 8}
  ],
  "reference": {"interval": 6, "min_atoms": 90000, "max_atoms": 110000},
  "timing": {"atoms_ms": 100, "probe_ms": 300, "dark_ms": 500, "tolerance_ms": 20, "wait_ms": 500},
  "imaging": {"atoms_per_pixel": 500},
  "instruments": [{"name": "laser", "min": 9.5, "max": 10.5}, {"name": "field"}]
}
