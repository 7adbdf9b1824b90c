// Says how a shot came out: whether it can be trusted, and for a reference shot whether it passes.
import ./imaging { Count, Light, PictureSize }
import ./ledger { Reason, Subject }
import ./matching { Mismatch }
import ./notes
import ./plan { Finite, Instrument, Plan }

// `note` explains the fault to a person. A count has a `size`, unless an earlier release made it.
pub data Finding {
  fault: Reason? = none,
  note: Text = "",
  atoms: Int? = none,
  size: PictureSize? = none,
  light: Light? = none,
  readings: Map<Text, Finite> = Map(),
} where fault is not none or atoms is not none, "a sound shot needs a count"

// True if the shot has a count, and nothing was wrong but its readings. They're only looked at once
// the pictures and light have passed. This is the one decision that goes by a note's words.
pub fn Finding.only_blames_readings(self) -> Bool {
  @fault == :doubtful and @atoms is not none and notes.is_wild_reading(@note)
}

// What a shot's pictures and readings showed, before it's judged.
pub type Measurement =
  | counted(count: Count, values: List<Finite>)
  | incomplete(note: Text)
  | doubtful(note: Text)

// Judges a whole shot, which has a reading for each of the plan's instruments.
pub fn judge(plan: Plan, subject: Subject, count: Count, values: [Finite]) -> Finding {
  require values.size == plan.instruments.size
  claim result.atoms == count.atoms and result.size == count.size and result.light == count.light
  claim (result.fault is none) == meets_plan(plan, subject, count, values)

  // This comes ahead of any other fault.
  claim if not has_steady_light(plan, count) {
    result.fault == :doubtful and result.note == "the probe light changed too much"
  }

  // The readings alone are blamed just when one is out of range and the light was steady.
  claim result.only_blames_readings()
    == (has_steady_light(plan, count) and not are_in_range(plan, values))

  Count { atoms, size, light } = count
  var readings = Map<Text, Finite>()
  for index, instrument in plan.instruments { readings[instrument.name] = values[index] }

  if imaging.has_light_changed_too_much(plan.imaging, count) {
    return Finding { fault: :doubtful, note: notes.light_change, atoms, size, light, readings }
  }

  for index, instrument in plan.instruments {
    if is_out_of_range(instrument, values[index]) {
      note = notes.wild_reading(instrument.name, values[index])
      return Finding { fault: :doubtful, note, atoms, size, light, readings }
    }
  }

  (low, high) = (plan.reference.min_atoms, plan.reference.max_atoms)
  if subject is :reference and (atoms < low or atoms > high) {
    note = notes.drift(atoms, low, high)
    return Finding { fault: :drifted, note, atoms, size, light, readings }
  }

  Finding { atoms, size, light, readings }
}

pub spec fn meets_plan(plan: Plan, subject: Subject, count: Count, values: [Finite]) -> Bool {
  values.size == plan.instruments.size
    and has_steady_light(plan, count)
    and are_in_range(plan, values)
    and (subject is :setting(_)
      or plan.reference.min_atoms <= count.atoms <= plan.reference.max_atoms)
}

pub spec fn are_in_range(plan: Plan, values: [Finite]) -> Bool {
  values.size == plan.instruments.size and every index, instrument in plan.instruments {
    (if instrument.min is some(low) { values[index] >= low })
      and (if instrument.max is some(high) { values[index] <= high })
  }
}

// True if the ratio is from 100 - max_light_change percent to 100 + max_light_change percent.
pub spec fn has_steady_light(plan: Plan, count: Count) -> Bool {
  if count.light is some(light) and plan.imaging.max_light_change is some(change) {
    (100 - change) * light.probe <= 100 * light.atoms <= (100 + change) * light.probe
  }
}

fn is_out_of_range(instrument: Instrument, value: F64) -> Bool {
  (instrument.min is some(low) and value < low) or (instrument.max is some(high) and value > high)
}

pub fn of_mismatch(mismatch: Mismatch) -> Finding {
  claim result.fault is not none and result.atoms is none

  match mismatch {
    :crowded => doubtful(notes.overlap)
    :missing(slot) => incomplete(notes.missing(slot))
    :repeated(slot) => doubtful(notes.repeated(slot))
  }
}

pub fn doubtful(note: Str) -> Finding { Finding { fault: :doubtful, note } }
pub fn incomplete(note: Str) -> Finding { Finding { fault: :incomplete, note } }
