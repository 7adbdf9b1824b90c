// What several modules' tests share.
import ./entries { Entry, Request, Settlement, Skip }
import ./findings { Finding }
import ./imaging { Count, PictureSize }
import ./ledger { Subject }
import ./logbook { Logbook }
import ./plan { Name, Plan }
import ./triggers { Trigger }

pub const plan_json = """
  \{
    "settings": [\{"name": "near", "target": 3}, \{"name": "far", "target": 2}],
    "reference": \{"interval": 3, "min_atoms": 2500, "max_atoms": 3000},
    "timing": \{"atoms_ms": 100, "probe_ms": 300, "dark_ms": 500, "tolerance_ms": 20},
    "imaging": \{"atoms_per_pixel": 1000},
    "instruments": [\{"name": "laser", "min": 9.5, "max": 10.5}, \{"name": "field"}]
  }
  """

pub fn sample_plan() -> Plan {
  plan.parse(plan_json) catch e { panic("the sample plan is wrong: {e}") }
}

pub fn plan_with(change: fn(edit Plan)) -> Plan {
  var plan = sample_plan()
  change(edit plan)
  plan
}

// Returns a 16-bit PGM file that's two pixels wide.
pub fn picture_file(pixels: [u16]) -> List<u8> {
  var file = copy "P5 2 {pixels.size / 2} 65535\n".bytes
  for pixel in pixels { file.put_be16(pixel) }
  file
}

pub fn count_of(atoms: Int) -> Count { Count { atoms, size: PictureSize { width: 2, height: 2 } } }

// Its finding has no size, as in a journal from before sizes were saved.
pub fn whole_shot(number: Size, subject: Name, atoms: Int, laser: F64 = 10.0) -> List<Entry> {
  kind: Subject = if subject == "reference" { :reference } else { :setting(0) }
  finding = Finding {
    ..findings.judge(sample_plan(), kind, count_of(atoms), [laser, 0.25]),
    size: none,
  }

  [
    :requested(Request { number, subject }),
    :fired(Trigger { time: 3000 * (number + 1), number }),
    :settled(Settlement { number, finding }),
  ]
}

// A measurement that's partway done, with a shot at every stage.
pub fn sample_entries() -> List<Entry> {
  [
    whole_shot(0, "reference", 2700),
    whole_shot(1, "near", 1000),
    whole_shot(2, "far", 50),
    whole_shot(3, "near", 1100),
    whole_shot(4, "reference", 2800),
    whole_shot(5, "near", 9999),
    whole_shot(6, "reference", 1200),
    whole_shot(7, "reference", 2750),
    whole_shot(8, "far", 70, laser: 11.0),
    [:requested(Request { number: 9, subject: "far" }), :skipped(Skip { number: 9 })],
    [:unrequested(Trigger { time: 30_000, number: -1 })],
    whole_shot(10, "near", 1234),
    whole_shot(11, "reference", 2750).first_items(2).map(entry => entry),
    [:requested(Request { number: 12, subject: "far" })],
  ].flatten()
}

pub fn sample_logbook(take plan: Plan = sample_plan()) -> Logbook {
  var book = Logbook(plan)
  for entry in sample_entries() { book.apply(entry) }
  book
}
