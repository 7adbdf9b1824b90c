// The running worker. One task owns all the state, follows the logs and writes the files. It passes
// whole shots to an estimator for each core, and carries on while they work.
import cores
import io
import queue { Queue }
import system
import tasks
import ./entries { Entry }
import ./estimator
import ./feeds { Feed, SequencerFeed }
import ./findings { Measurement }
import ./journal { Journal }
import ./keeper { Job, Keeper }
import ./lab { Lab }
import ./logbook { Logbook }
import ./plan { Name, Plan }
import ./report
import ./sightings { Reading, Sighting }

// The logs are polled, since a watch sees nothing of another machine's writes to a shared folder.
const poll_interval = 50ms

// What an estimator sends back.
type Estimate = done(number: Size, Measurement) | failed(io.Error)

type Worker {
  folder: Lab,
  keeper: Keeper,
  journal: Journal,
  sequencer: SequencerFeed,
  camera: Feed,
  instruments: Map<Name, Feed>,
  published_list: Text? = none,
  // How many requests there were when the last one's number was saved.
  request_count: Size = 0,
  // The ledger's first undecided shot when the status was last printed.
  printed_at: Size? = none,
}

// Returns once every setting has reached its target. It's safe to kill it at any time.
pub fn run(folder: Lab) {
  plan = folder.read_plan()
  var worker = Worker.start(folder, Logbook(plan))

  // The queues need no limit of their own, since the targets limit the shots that are pending.
  Queue<Job>.new(system.no_limit).with_handle(jobs => {
    Queue<Estimate>.new(system.no_limit).with_handle(estimates => {
      tasks.cancel_when(
        () => worker.work(jobs, estimates),
        () => tasks.each_index(cores.count(), _ => {
          while queue.pop(jobs) is :ok(job) {
            if not queue.put(estimates, estimate(folder, plan, job) else break) { break }
          }
        }),
      )
    })
  })
}

fn estimate(folder: Lab, plan: Plan, job: Job) -> Estimate? {
  measurement = estimator.estimate(folder, plan, job) catch e { return :failed(e) }
  :done(job.number, try measurement)
}

fn Worker.start(folder: Lab, take book: Logbook) -> Worker {
  io.make_folders(folder.output_folder())
  journal = Journal.open(folder.journal(), edit book, folder.read_request_files())
  instruments =
    Map.of(book.instruments_to_follow(), name => (name, Feed(folder.readings_log(name))))
  Worker {
    folder,
    keeper: Keeper(book, Clock.monotonic()),
    journal,
    sequencer: SequencerFeed(folder.sequencer_log()),
    camera: Feed(folder.camera_log()),
    instruments,
  }
}

fn Worker.work(
  edit self,
  jobs: fn(take queue.Request<Job>) -> queue.Response<Job>,
  estimates: fn(take queue.Request<Estimate>) -> queue.Response<Estimate>,
) {
  loop {
    // Deadlines go by when the reading began, as only what was written by then has surely been
    // read.
    began = Clock.monotonic()
    @read_logs()
    for job in @keeper.close_shots(began) {
      if not queue.put(jobs, job) { fail NoAnswer {} }
    }

    for line in @keeper.end_waits(began) { log_unmatched(line) }
    @keeper.fix_size()
    @keeper.fill_request_list()
    @save_and_publish()
    if @keeper.is_finished() { return }

    _ = tasks.limit_waits(poll_interval, () => queue.wait_for_item(estimates))
    for arrival in queue.drain(estimates) {
      match arrival {
        :done(number, measurement) => @keeper.settle(number, measurement)
        :failed(e) => fail e
      }
    }
  }
}

// The sequencer's log is read last. So if a trigger was logged before its pictures, they're never
// seen without it, and can't fill a gap in a shot that it overlaps.
fn Worker.read_logs(edit self) {
  var seen = List<Sighting>()
  @camera.read_new((words, _) => {
    time = feeds.parse_picture_line(words) else return false
    seen.push(Sighting { time })
    true
  })

  for instrument, edit feed in @instruments {
    feed.read_new((words, _) => {
      (time, value) = feeds.parse_reading_line(words) else return false
      seen.push(Sighting { time, reading: Reading { instrument, value } })
      true
    })
  }

  @sequencer.read_new(line => @keeper.hear(line, Clock.monotonic()))

  // These follow the triggers, so that an overlap is reported as one, and not as a second picture.
  for sighting in seen { @keeper.see(sighting, Clock.monotonic()) }
}

fn Worker.save_and_publish(edit self) {
  // Nobody hears of a request or a result that a crash could take back.
  claim before io.save(_, _, _) { Journal.save returned _ }
  claim before io.write_stdout(_) { Journal.save returned _ }
  claim before Journal.save(_, saved) {
    last Keeper.take_unsaved returned taken and identical(taken[..], saved)
  }

  entries = @keeper.take_unsaved()
  @journal.save(entries)

  // This outlasts the list, and comes before it, so that no request can be lost unnoticed.
  book = @keeper.book
  if @request_count < book.ledger.shots.size {
    io.save(@folder.last_request(), "{book.ledger.shots.size - 1}\n")
    @request_count = book.ledger.shots.size
  }

  list = report.request_list(book)
  if @published_list != list {
    io.save(@folder.request_list(), list)
    @published_list = list
  }

  for entry in entries {
    if report.trouble(book, entry) is some(message) { Log.line(system.unquoted_line(message)) }
  }

  if @printed_at != book.ledger.first_undecided {
    io.write_stdout("{report.status(book)}\n")
    @printed_at = book.ledger.first_undecided
  }
}

// Many of these mean that an instrument's clock is wrong.
fn log_unmatched(line: Sighting) {
  match line.reading {
    none => Log.line("the picture at {line.time} matches no trigger")
    some(Reading { instrument, .. }) =>
      Log.line("the {system.unquoted_line(instrument)} reading at {line.time} matches no trigger")
  }
}
