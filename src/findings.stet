// Says how a shot came out: whether it can be trusted, and for a reference shot whether it passes.
import ./ledger { Reason, Subject }
import ./matching { Mismatch, Slot }
import ./plan { Finite, Instrument, Name, Plan }

// `note` explains the fault to a person.
pub data Finding {
  fault: Reason? = none,
  note: Text = "",
  atoms: Int? = none,
  readings: Map<Text, Finite> = Map(),
} where fault is not none or atoms is not none, "a sound shot needs a count"

// What a shot's pictures and readings showed, before it's judged.
pub type Measurement =
  | counted(atoms: Int, values: List<Finite>)
  | incomplete(note: Text)
  | doubtful(note: Text)

// Judges a whole shot, which has a reading for each of the plan's instruments.
pub fn judge(plan: Plan, subject: Subject, atoms: Int, values: [Finite]) -> Finding {
  require values.size == plan.instruments.size
  claim result.atoms == atoms
  claim (result.fault is none) == meets_plan(plan, subject, atoms, values)

  var readings = Map<Text, Finite>()
  for index, instrument in plan.instruments { readings[instrument.name] = values[index] }

  for index, instrument in plan.instruments {
    if is_out_of_range(instrument, values[index]) {
      note = "{instrument.name} read {values[index]}, which is out of range"
      return Finding { fault: :doubtful, note, atoms, readings }
    }
  }

  (low, high) = (plan.reference.min_atoms, plan.reference.max_atoms)
  if subject is :reference and (atoms < low or atoms > high) {
    note = "{atoms} atoms is outside {low} to {high}"
    return Finding { fault: :drifted, note, atoms, readings }
  }

  Finding { atoms, readings }
}

pub spec fn meets_plan(plan: Plan, subject: Subject, atoms: Int, values: [Finite]) -> Bool {
  values.size == plan.instruments.size
    and (every index, instrument in plan.instruments {
      (if instrument.min is some(low) { values[index] >= low })
        and (if instrument.max is some(high) { values[index] <= high })
    })
    and (subject is :setting(_) or plan.reference.min_atoms <= atoms <= plan.reference.max_atoms)
}

fn is_out_of_range(instrument: Instrument, value: F64) -> Bool {
  (instrument.min is some(low) and value < low) or (instrument.max is some(high) and value > high)
}

pub fn of_mismatch(plan: Plan, mismatch: Mismatch) -> Finding {
  claim result.fault is not none and result.atoms is none

  match mismatch {
    :crowded => doubtful("another trigger is too close")
    :missing(slot) => incomplete("no {describe(plan.instrument_names(), slot)}")
    :repeated(slot) => doubtful(repeat_note(plan.instrument_names(), slot))
  }
}

pub fn repeat_note(instruments: [Name], slot: Slot) -> Text {
  "more than one {describe(instruments, slot)}"
}

pub fn doubtful(note: Str) -> Finding { Finding { fault: :doubtful, note } }
pub fn incomplete(note: Str) -> Finding { Finding { fault: :incomplete, note } }

fn describe(instruments: [Name], slot: Slot) -> Text {
  match slot {
    :picture(exposure) => "{exposure.name} picture"
    :reading(index) => "{instruments[index]} reading"
  }
}
