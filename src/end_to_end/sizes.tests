// The first reference to pass fixes the size of the pictures.
import server/scenarios { run_command, wait, write_file }
import /src/main { with_lab }
import /src/plan { Instrument, Plan, Region }
import ./helpers/apparatus
import ./helpers/commands { Row, expect_not_kept, other_size, result_rows, start_worker }
import ./helpers/fake_shot { FakeShot, Pictures, time_of }
import ./helpers/journals { write_requests_after_reference }
import ./helpers/plans { change_plan, small_plan, write_plan }

with scenarios

// The region gives every size the same count, so only the size can tell them apart.
fn sized_plan() -> Plan {
  var plan = small_plan()
  plan.settings[0].target = 20
  plan.reference.interval = 9
  plan.timing.wait_ms = 60_000
  plan.imaging.region = Region { left: 0, top: 0, width: 1, height: 1 }
  plan.instruments = [Instrument { name: "field", max: 99.0 }]
  plan
}

// Shot 0 has passed, but fixes no size, since its journal is bare.
fn write_sized_lab(requests: [Text]) {
  write_plan(sized_plan())
  write_requests_after_reference(requests)
}

test "a binned shot isn't averaged in" {
  with_lab(() => {
    write_plan(small_plan())
    change_plan((edit plan) => plan.reference.max_atoms = 3000)
    process = start_worker()
    for number, side in [2, 1, 2, 2, 2] {
      FakeShot(number, Pictures.of_size(side, side)).log()
      wait(1s)
    }

    expect run_command("results lab").stdout.lines()[1..] == [
      "0,reference,1000,passed,2773,,,",
      "1,a,4000,doubtful,,,,{other_size}",
      "2,reference,7000,passed,2773,,,",
      "3,a,10000,accepted,2773,2,4,",
      "4,reference,13000,passed,2773,,,",
    ]
    expect process.exit_code() == 0
    expect process.stderr() == "shot 1 (a) was doubtful: {other_size}\n"
  })
}

test "the size outlasts its reference, and comes after a picture's own fault and before a reading's" {
  with_lab(() => {
    write_sized_lab(["reference", "reference", "a", "a", "a"])
    FakeShot(1, Pictures.of_size(2, 2), [("field", 1.0)]).log()
    start_worker().signal(:kill)
    apparatus.append("camera.log", "4101")

    for number in 2..=4 { FakeShot(number, Pictures.of_size(1, 1)).log() }
    write_file("lab/in/pictures/10300.pgm", "P5 1 1 255\n(")
    apparatus.append("readings/field.log", "7000 2\n10000 3\n13000 100")
    _ = start_worker()
    expect result_rows()[1..=4].map(row => row.note) == [
      "more than one atoms picture",
      other_size,
      "too many pixels are saturated, unlit or opaque",
      other_size,
    ]
  })
}

test "a recount leaves out a shot whose pictures now have another size, if it was held to one" {
  with_lab(() => {
    write_sized_lab(["a", "reference", "a", "reference"])
    for number in 1..=4 {
      FakeShot(number, Pictures.of_size(2, 2), [("field", F64(number))]).log()
    }

    _ = start_worker()
    for number in 1..=3 { FakeShot(number, Pictures.of_size(1, 1)).write_files() }
    expect run_command("recount lab").stderr.lines()[1..]
      == ["shot 2 (reference) is left out: {other_size}", "shot 3 (a) is left out: {other_size}"]
  })
}

test "a shot isn't kept while it's still open which reference fixes its size" {
  side = each(1, 2)
  with_lab(() => {
    write_sized_lab(["reference", "reference", "a", "reference"])
    for number in 1..=4 {
      FakeShot(number, Pictures.of_size(if number == 3 { side } else { 2 }, 2)).log()
    }

    apparatus.append("readings/field.log", "7000 2\n10000 100\n13000 4")
    start_worker().signal(:kill)
    expect_not_kept("3", "its size is still to be checked, so run the worker first")

    apparatus.append("readings/field.log", "4000 1")
    start_worker().signal(:kill)
    if side == 1 { return expect_not_kept("3", "it was doubtful: {other_size}") }
    expect run_command("keep lab 3").exit_code == 0
  })
}

type Side = Int where 1 <= it <= 2

// A shot is only whole once its reading is logged, and `turn` says when that is.
data SizedShot { is_reference: Bool, width: Side, height: Side, is_thin: Bool, turn: u8 }

type SizedShots = List<SizedShot> where it.size <= 8

test "only shots of the first passed reference's size have a count after it, in whatever order" (
  shots: SizedShots,
  is_restarted: Bool,
) {
  set_time_limit(120s)
  with_lab(() => {
    write_sized_lab(shots.map(shot => if shot.is_reference { "reference" } else { "a" }))
    for at, shot in shots {
      FakeShot(at + 1, Pictures.of_size(shot.width, shot.height, shot.is_thin)).log()
    }

    // Shots that have the same turn are counted together.
    var process = start_worker()
    for turn in 0..4 {
      for at, shot in shots {
        if shot.turn % 4 == turn {
          apparatus.append("readings/field.log", "{time_of(at + 1)} {at + 1}")
        }
      }

      wait(1s)
      if is_restarted {
        process.signal(:kill)
        process = start_worker()
      }
    }

    rows = result_rows()
    first = shots.find_where(shot => shot.is_reference and not shot.is_thin)
    for at, shot in shots {
      if first is some(own)
          and own < at
          and (shot.width, shot.height) != (shots[own].width, shots[own].height) {
        expect rows[at + 1] is Row { status: "doubtful", atoms: none, .. }
        expect rows[at + 1].note == other_size
      } else {
        expect rows[at + 1].atoms == if shot.is_thin { 134 } else { 693 }
      }
    }
  })
}
