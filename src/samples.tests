// What several modules' tests share.
import ./plan { Plan }

pub const plan_json = """
  \{
    "settings": [\{"name": "near", "target": 3}, \{"name": "far", "target": 2}],
    "reference": \{"interval": 3, "min_atoms": 2500, "max_atoms": 3000},
    "timing": \{"atoms_ms": 100, "probe_ms": 300, "dark_ms": 500, "tolerance_ms": 20},
    "imaging": \{"atoms_per_pixel": 1000},
    "instruments": [\{"name": "laser", "min": 9.5, "max": 10.5}, \{"name": "field"}]
  }
  """

pub fn sample_plan() -> Plan {
  plan.parse(plan_json) catch e { panic("the sample plan is wrong: {e}") }
}

// Returns a 16-bit PGM file that's two pixels wide.
pub fn picture_file(pixels: [u16]) -> List<u8> {
  var file = copy "P5 2 {pixels.size / 2} 65535\n".bytes
  for pixel in pixels { file.put_be16(pixel) }
  file
}
