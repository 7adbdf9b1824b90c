// Notices that the journal has lost its end, or is gone. Its checksums can't show either, so it's
// compared with two files that are written after it: out/requests.txt and out/last_request.txt.
import ./logbook { Logbook }

// What those two files show. If they're read before the journal is, neither a crash nor a running
// worker can put them ahead of it.
pub data RequestFiles { either_exists: Bool = false, highest_number: Int? = none }

// `number` is a request that the journal lacks, if one is known.
pub data LostEnd { path: Text, number: Int? }

pub LostEnd is Shown {
  fn text(self) -> LogLine {
    number = @number else return "{@path}: its end is lost, along with all the rest of it"
    "{@path}: its end is lost or damaged, since shot {number} has been requested but isn't in it"
  }
}

// For when the journal is missing. Fails if there must have been one.
pub fn RequestFiles.check_folder_is_new(self, journal: Path) {
  if @either_exists {
    fail LostEnd { path: journal.display(), number: @highest_number }
  }
}

// Fails if the logbook that was read from this journal lacks a request.
pub fn RequestFiles.check_none_is_lost(self, journal: Path, book: Logbook) {
  if @highest_number is some(number) and number >= book.ledger.shots.size {
    fail LostEnd { path: journal.display(), number }
  }
}

pub spec fn has_every_request(book: Logbook, requests: RequestFiles) -> Bool {
  if requests.highest_number is some(highest) { highest < book.ledger.shots.size }
}
