// Journals for a test to start from.
//
// A bare journal is one from before lines had checksums. It has no setup either, which is the
// timing, instruments and imaging that a shot was judged under, and no pictures or sizes.
//
// The files in ../journals show what has to go on opening, so never edit them.
import json
import server/scenarios { read_file, write_file }
import /src/entries { Entry, Request, Settlement }
import /src/findings { Finding }
import /src/triggers { Trigger }

// Shots 1 to 3 are a reference, a shot of a and a reference, and all were sound. Shot 0, a
// reference at 1000, has been fired but not judged.
pub const bare_with_shot_0_unjudged: [u8] = embed "../journals/bare_with_shot_0_unjudged.jsonl"

// Shot 1 has a wild reading, between two references that passed.
pub const bare_with_wild_reading: [u8] = embed "../journals/bare_with_wild_reading.jsonl"

// This has a setup and pictures, but is from before counts were corrected for the light. Its eight
// shots were all sound.
pub const before_corrections: [u8] = embed "../journals/before_corrections.jsonl"

// This is from before shots could be kept, and has no sizes. Shots 2 and 4 have a wild reading, and
// shot 4's light changed too.
pub const before_keep: [u8] = embed "../journals/before_keep.jsonl"

// Shots 1 and 2 have a wild reading. A picture that's too close to shot 2 has no trigger yet.
pub const with_waiting_picture: [u8] = embed "../journals/with_waiting_picture.jsonl"

// What a crash may leave at a journal's end.
pub const unfinished_line = `{"crc":`

pub fn read_journal() -> Text {
  read_file("lab/out/journal.jsonl") else panic("the lab has a journal")
}

pub fn write_journal(contents: [u8]) { write_file("lab/out/journal.jsonl", contents) }

pub fn write_bare_journal(entries: [Entry]) { write_journal("{json.encode(entries)}\n") }

// Writes a bare journal in which shot 0 has passed, at 1000, and these are requested after it.
pub fn write_requests_after_reference(subjects: [Text], reference_atoms: Int = 693) {
  var entries: List<Entry> = [
    :requested(Request { number: 0, subject: "reference" }),
    :fired(Trigger { time: 1000, number: 0 }),
    :settled(Settlement { number: 0, finding: Finding { atoms: reference_atoms } }),
  ]
  for at, subject in subjects {
    entries.push(:requested(Request { number: at + 1, subject }))
  }

  write_bare_journal(entries)
}
