// The folder that the worker shares with the apparatus.
import io
import ./journal
import ./logbook { Logbook }
import ./plan { Plan }

pub type Lab { top: Path }

pub data BadPlan { path: Text, reason: LogLine }

pub BadPlan is Shown {
  fn text(self) -> LogLine { "{@path}: {@reason}" }
}

pub fn Lab.new(top: Path) -> Lab { Lab { top } }

pub fn Lab.journal(self) -> Path { "{@top}/out/journal.jsonl" }

pub fn Lab.read_plan(self) -> Plan {
  path: Path = "{@top}/plan.json"
  source = io.read(path)
  plan.parse(source) catch e { fail BadPlan { path: path.display(), reason: "{e}" } }
}

pub fn Lab.read_logbook(self) -> Logbook {
  var book = Logbook(@read_plan())
  journal.read_into(@journal(), edit book)
  book
}
