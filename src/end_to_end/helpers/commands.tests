// Runs the program's commands on lab/, and checks what they show.
import csv
import server/scenarios { CommandResult, HostProcess, main_host, run_command, start_command, wait }
import /src/average { Average }
import /src/plan { Plan }
import /src/report
import /src/samples { sample_plan }
import ./apparatus { Apparatus }

pub fn start_worker() -> HostProcess {
  process = start_command("run lab")
  wait(1s)
  process
}

pub data Row { shot: Int, setting: Text, status: Text, atoms: Int?, note: Text = "", field: Int? }

pub Row is csv.Csv { field as "reading:field" }

pub fn result_rows() -> List<Row> {
  result = run_command("results lab")
  expect result.exit_code == 0 and result.stderr == ""
  csv.decode<Row>(result.stdout, ',')
}

// The shots whose counts are in an average, or may come to be.
pub fn live_counts() -> List<Row> {
  result_rows().filter(row => row.status is "accepted" | "pending" and row.atoms is not none)
}

pub fn output_files() -> List<(Text, List<u8>)> {
  var files = List<(Text, List<u8>)>()
  main_host().edit_disk(disk => {
    for name, bytes in disk.files {
      if name.starts_with("lab/out/") { files.push((name, bytes)) }
    }
  })

  files.sorted()
}

// Checks what has to hold at any moment, and returns the accepted shots.
pub fn check_rules(machine: Apparatus, plan: Plan = sample_plan()) -> List<Row> {
  rows = result_rows()
  for setting in plan.settings {
    expect rows.count(row => {
      row.setting == setting.name and row.status is "accepted" | "pending" | "requested"
    }) <= setting.target
  }

  // Whatever the apparatus was asked for is on record, under the same number.
  for run in machine.runs { expect rows[run.number].setting == run.subject }

  // The apparatus makes each shot's number its field reading.
  deserving = machine.deserving().map(run => {
    Row {
      shot: run.number,
      setting: run.subject,
      status: "accepted",
      atoms: run.atoms,
      note: if run.mishap is :bad_reading { "kept by hand" } else { "" },
      field: run.number,
    }
  })

  accepted = rows.filter(row => row.status == "accepted")
  expect accepted.all(row => deserving.has(row))
  accepted
}

// Runs sound shots until the worker exits. Then just the right ones have to count.
pub fn finish(process: HostProcess, edit machine: Apparatus) {
  for _ in 0..40 {
    if process.exit_code() is none { machine.cycle() }
  }

  expect process.exit_code() == 0
  accepted = check_rules(machine)
  expect accepted.size == machine.deserving().size
  expect accepted.map(row => row.setting).sorted() == ["far", "far", "near", "near", "near"]
  check_recount_agrees()
}

// The imaging and the pictures haven't changed, so a recount has to find the same counts.
pub fn check_recount_agrees() {
  counted = result_rows().filter(row => row.status is "accepted" | "passed")
  expect_recount(["near", "far", "reference"], counted)
}

// A row with no count is one that has to be left out, for the reason in its note.
pub fn expect_recount(names: [Str], rows: [Row]) {
  var lines: List<List<Text>> = [["setting", "shots", "recounted", "atoms", "error"]]
  for name in names {
    own = rows.filter(row => row.setting == name)
    var average = Average()
    for atoms in own.filter_map(row => row.atoms) { average.add(atoms) }
    lines.push(report.row(name, [own.size, average.count], average))
  }

  reasons = rows
    .filter(row => row.atoms is none)
    .map(row => "shot {row.shot} ({row.setting}) is left out: {row.note}\n")
  expect run_command("recount lab")
    == CommandResult { stdout: report.lay_out(lines), stderr: reasons.join("") }
}

pub fn expect_refusal(reason: Str) {
  before = output_files()
  refused = run_command("run lab")
  expect refused.exit_code == 1 and refused.stdout == "" and output_files() == before
  expect refused.stderr.ends_with(": {reason}\n")
}

pub fn expect_not_kept(number: Str, reason: Str) {
  before = output_files()
  expect run_command("keep lab {number}")
    == CommandResult { exit_code: 1, stderr: "shots: shot {number} can't be kept: {reason}\n" }
  expect output_files() == before
}

pub const stray_note = "a stray picture is too close"
pub const other_size = "its pictures aren't the first reference's size"
