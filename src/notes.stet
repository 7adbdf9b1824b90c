// The words that tell a person how a shot came out. Those for pictures that give no count are in
// imaging.Doubt. Only `wild_ending` decides anything. The rest are safe to reword, along with the
// tests and claims that quote them.
import ./matching { Slot }
import ./plan { Name }

// Never reword this. A saved finding has no other sign of whether its readings or its light were at
// fault, so `keep` would refuse every shot that had been saved with the old words.
const wild_ending = ", which is out of range"

pub fn wild_reading(instrument: Name, value: F64) -> Text {
  "{instrument} read {value}{wild_ending}"
}

pub fn is_wild_reading(note: Str) -> Bool { note.ends_with(wild_ending) }

pub const kept = "kept by hand"
pub const light_change = "the probe light changed too much"
pub const other_size = "its pictures aren't the first reference's size"
pub const overlap = "another trigger is too close"
pub const stray = "a stray picture is too close"

pub fn drift(atoms: Int, low: Int, high: Int) -> Text { "{atoms} atoms is outside {low} to {high}" }
pub fn missing(slot: Slot) -> Text { "no {describe(slot)}" }
pub fn repeated(slot: Slot) -> Text { "more than one {describe(slot)}" }

fn describe(slot: Slot) -> Text {
  match slot {
    :picture(exposure) => "{exposure.name} picture"
    :reading(instrument) => "{instrument} reading"
  }
}
