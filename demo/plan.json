{
  "settings": [
    {"name": "hold=10ms", "target": 12},
    {"name": "hold=50ms", "target": 12},
    {"name": "hold=200ms", "target": 8}
  ],
  "reference": {"interval": 6, "min_atoms": 90000, "max_atoms": 110000},
  "timing": {"atoms_ms": 100, "probe_ms": 300, "dark_ms": 500, "tolerance_ms": 20, "wait_ms": 500},
  "imaging": {
    "atoms_per_pixel": 500,
    "region": {"left": 0, "top": 0, "width": 48, "height": 48},
    "light_region": {"left": 0, "top": 48, "width": 48, "height": 4},
    "max_light_change": 10
  },
  "instruments": [{"name": "laser", "min": 9.5, "max": 10.5}, {"name": "field"}]
}
