// The folder that the worker shares with the apparatus. The operator writes the plan, the apparatus
// writes in/, and the worker writes out/.
import io
import ./journal
import ./logbook { Logbook }
import ./lost_end { LostEnd, RequestFiles }
import ./plan { Millis, Name, Plan }

pub type Lab { top: Path }

pub data BadPlan { path: Text, reason: LogLine }

pub BadPlan is Shown {
  fn text(self) -> LogLine { "{@path}: {@reason}" }
}

pub fn Lab.new(top: Path) -> Lab { Lab { top } }

pub fn Lab.sequencer_log(self) -> Path { "{@top}/in/sequencer.log" }
pub fn Lab.camera_log(self) -> Path { "{@top}/in/camera.log" }
pub fn Lab.picture(self, time: Millis) -> Path { "{@top}/in/pictures/{time}.pgm" }
pub fn Lab.readings_log(self, instrument: Name) -> Path { "{@top}/in/readings/{instrument}.log" }

pub fn Lab.output_folder(self) -> Path { "{@top}/out" }
pub fn Lab.journal(self) -> Path { "{@top}/out/journal.jsonl" }
pub fn Lab.request_list(self) -> Path { "{@top}/out/requests.txt" }
pub fn Lab.last_request(self) -> Path { "{@top}/out/last_request.txt" }

pub fn Lab.read_plan(self) -> Plan {
  path: Path = "{@top}/plan.json"
  source = io.read(path)
  plan.parse(source) catch e { fail BadPlan { path: path.display(), reason: "{e}" } }
}

// The list is read too, since a folder from an earlier release may have no last_request.txt.
pub fn Lab.read_request_files(self) -> RequestFiles {
  files = [read_numbers(@request_list()), read_numbers(@last_request())].filter_map(found => found)
  RequestFiles { either_exists: not files.is_empty(), highest_number: files.flatten().max() }
}

// Returns the number that each line begins with, or none if the file is missing.
fn read_numbers(path: Path) -> List<Int>? {
  contents = io.read(path) catch io.Error { reason: :missing, .. } { return none }
  contents.utf8_lossy().lines().filter_map(line => line.cut(' ').0.to_int())
}

// If the journal's end is lost, this says so and returns what's left.
pub fn Lab.read_logbook(self) -> Logbook {
  var book = Logbook(@read_plan())
  journal.read_into(@journal(), edit book, @read_request_files()) catch LostEnd(loss) {
    Log.line("shots: {loss}")
  }

  book
}
