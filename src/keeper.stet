// Turns what the apparatus reports into the logbook's entries. It uses no files and no clock.
import ./assembler { Assembler }
import ./entries { Entry, Request, Settlement, Skip, Stray, Withdrawal }
import ./feeds { SequencerLine }
import ./findings { Finding, Measurement, are_in_range, has_steady_light, meets_plan }
import ./logbook { Details, Logbook, is_sound }
import ./matching { Assembly, is_on_time, overlap }
import ./notes
import ./plan { Millis, Name }
import ./schedule { follows_reference }
import ./setup { Setup }
import ./sightings { Sighting }
import ./triggers { Trigger, TriggerMap }

// A whole shot whose atoms are still to be counted.
pub data Job { number: Size, assembly: Assembly }

pub type Keeper {
  pub readonly book: Logbook,
  assembler: Assembler,
  // The triggers whose shots may have a count. Unlike the others, they can't be crowded together,
  // so it's cheap to list those near a time.
  watched: TriggerMap<()>,
  unsaved: List<Entry>,
}
  // Shots are recorded as judged under the plan that's in use.
  claim @book.setup is some(latest) and latest.value.is_of(@book.plan)

  // The assembler and the watched triggers agree with the logbook.
  claim @assembler.timing == @book.plan.timing
  claim @assembler.instruments == @book.plan.instrument_names()
  claim every trigger: Trigger {
    if @assembler.open.has(trigger) { @book.has_fired(trigger) }
  }
  claim every trigger: Trigger {
    if @book.relies_on(trigger) { @watched.has(trigger) }
  }

  // The rules below hold across each method. `enter` and `enter_finding` make a single entry, so
  // they may break one until their caller has spoiled the shots in question.

  // Whichever of two overlapping triggers is heard first, neither shot is left with a count.
  claim every method except [enter] { has_no_new_risk(old @book, @book) }

  // No shot is left with a count once two different lines fit one place or a stray is too close,
  claim every method except [enter, enter_finding] { has_no_new_dispute(old @book, @book) }

  // or with one of another size than the first reference's, whichever comes first.
  claim every method except [enter, enter_finding] { has_no_new_odd_size(old @book, @book) }

  // Being judged is the only way for a shot to become sound.
  claim every method except [settle, enter, enter_finding] {
    has_no_new_sound_shot(old @book, @book)
  }

  // No picture or reading is ever forgotten.
  claim every method except [see, enter] { identical(@book.sightings, old @book.sightings) }

  // A line that has been dealt with stays so.
  claim every method { forgets_no_line(old @book, @book) }

  // No setting is requested more than the plan's interval after a reference shot.
  claim every pub method { keeps_interval(@book, old @book.ledger.shots.size) }

spec fn has_no_new_risk(before: Logbook, after: Logbook) -> Bool {
  every own: Trigger {
    every other: Trigger {
      if may_be_mixed_up(after, own, other) { may_be_mixed_up(before, own, other) }
    }
  }
}

spec fn may_be_mixed_up(book: Logbook, own: Trigger, other: Trigger) -> Bool {
  book.relies_on(own)
    and book.triggers.has(other)
    and other != own
    and overlap(book.plan.timing, own.time, other.time)
}

spec fn has_no_new_dispute(before: Logbook, after: Logbook) -> Bool {
  every number in 0..after.details.size {
    if after.has_disputed_count(number) { before.has_disputed_count(number) }
  }
}

spec fn has_no_new_odd_size(before: Logbook, after: Logbook) -> Bool {
  every number in 0..after.details.size {
    if after.has_odd_size(number) { before.has_odd_size(number) }
  }
}

// This depends on the logbook alone, so a restart doesn't change it.
spec fn is_dealt_with(book: Logbook, line: SequencerLine) -> Bool {
  match line {
    :fired(trigger) => book.triggers.has(trigger)
    :skipped(skip) => skip.number < book.ledger.first_requested or book.early_skips.has(skip)
  }
}

spec fn forgets_no_line(before: Logbook, after: Logbook) -> Bool {
  every line: SequencerLine {
    if is_dealt_with(before, line) { is_dealt_with(after, line) }
  }
}

// The shots before `start` may have been requested under another plan.
spec fn keeps_interval(book: Logbook, start: Size) -> Bool {
  every number in start..book.ledger.shots.size {
    book.ledger.shots[number].subject is :reference
      or follows_reference(book.ledger.shots, number, book.plan.reference.interval)
  }
}

spec fn has_no_new_sound_shot(before: Logbook, after: Logbook) -> Bool {
  every number, details in after.details {
    if is_sound(details) {
      number < before.details.size and identical(details, before.details[number])
    }
  }
}

// The plan's scale has to have been checked, as it is when the journal is opened.
pub fn Keeper.new(take book: Logbook, now: MonotonicTime) -> Keeper {
  claim result.book.only_changes_setup(old book)

  var unsaved = List<Entry>()
  setup = Setup.of(book.plan)
  if book.setup?.value != setup {
    book.apply(:setup(setup)) catch e { panic("the plan wasn't checked: {e}") }
    unsaved.push(:setup(setup))
  }

  (assembler, watched) = (assembler_for(book, now), watched_triggers(book))
  Keeper { book, assembler, watched, unsaved }
}

// Shots that an earlier run left unsettled are assembled again from the start.
fn assembler_for(book: Logbook, now: MonotonicTime) -> Assembler {
  claim result.timing == book.plan.timing and result.instruments == book.plan.instrument_names()
  claim every trigger: Trigger {
    if result.open.has(trigger) { book.has_fired(trigger) }
  }

  var assembler = Assembler(book.plan.timing, book.plan.instrument_names())
  for number, details in book.details {
    trigger = Trigger { time: details.time else continue, number }
    if book.ledger.is_fired(number) { assembler.open_shot(trigger, now) }
  }

  // The earlier run may have stopped before a picture's wait ended, and its log may be gone by now.
  for picture in book.sightings.pictures_between(0, plan.latest_time) {
    if book.awaits_trigger(picture.time) { assembler.resume_wait(picture, now) }
  }

  assembler
}

fn watched_triggers(book: Logbook) -> TriggerMap<()> {
  claim every trigger: Trigger {
    if book.relies_on(trigger) { result.has(trigger) }
  }

  var watched = TriggerMap.new<()>()
  for number, details in book.details {
    invariant every own: Trigger {
      if book.relies_on(own) and own.number < number { watched.has(own) }
    }

    trigger = Trigger { time: details.time else continue, number }
    if book.relies_on(trigger) { watched.put(trigger, ()) }
  }

  watched
}

// Takes in a picture or a reading. If it's the second for a shot that has a count, that shot is
// spoiled however far it has got. One that's being counted is spoiled when it's settled.
pub fn Keeper.see(edit self, sighting: Sighting, now: MonotonicTime) {
  claim every line: Sighting {
    @book.sightings.has(line) == (line == sighting or (old @book.sightings).has(line))
  }

  claim if (old @book.sightings).has(sighting) { identical(@book, old @book) }

  // A shot is only spoiled if the logs dispute it, by the setup that it was judged under.
  claim only_spoils_by_logs(old @book, @book)

  is_new = not @book.sightings.has(sighting)
  may_be_stray = is_new and sighting.reading is none and @book.awaits_trigger(sighting.time)
  @assembler.add(@book.triggers, sighting, now, may_be_stray)
  if is_new {
    @enter(:seen(sighting))
    @spoil_disputed_near(sighting.time)
  }
}

// Records the strays among the pictures that have waited long enough, and spoils the counted shots
// that they're too close to. Returns the lines that match no trigger. Every trigger that was logged
// before `now` has to have been heard.
pub fn Keeper.end_waits(edit self, now: MonotonicTime) -> List<Sighting> {
  claim only_spoils_by_logs(old @book, @book)

  ended = @assembler.end_waits(@book.triggers, now)
  for time in ended.pictures {
    if @book.awaits_trigger(time) { @record_stray(time) }
  }

  ended.unmatched
}

fn Keeper.record_stray(edit self, time: Millis) {
  claim @book.strays.has(time) and @book.strays.has_all(old @book.strays)
  claim only_spoils_by_logs(old @book, @book)

  @enter(:stray(Stray { time }))
  @spoil_disputed_near(time)
}

// True once every setting has its target, and no picture that's waiting could take a count away.
pub fn Keeper.is_finished(self) -> Bool {
  @book.ledger.is_finished()
    and not @assembler.waits.any(
      wait => wait.line.reading is none and @threatens_count(wait.line.time)
    )
}

fn Keeper.threatens_count(self, picture: Millis) -> Bool {
  near = @watched.list_between(picture - @book.reach_ms, picture + @book.reach_ms)
  near.any(trigger => @book.is_threatened_by(trigger.number, picture))
}

fn Keeper.spoil_disputed_near(edit self, time: Millis) {
  claim every number in 0..@book.details.size {
    if @book.is_near(number, time) { not @book.has_disputed_count(number) }
  }

  claim only_spoils_disputed(old @book, @book)

  near = @watched.list_between(time - @book.reach_ms, time + @book.reach_ms)
  prove every number, details in @book.details {
    if details.time is some(own)
        and @book.has_disputed_count(number)
        and @book.is_near(number, time) {
      near.has(Trigger { time: own, number })
    }
  }

  for at, trigger in near {
    invariant only_spoils_disputed(old @book, @book) and has_no_new_dispute(old @book, @book)
    invariant every done in near[..at] {
      not (@book.has_fired(done) and @book.has_disputed_count(done.number))
    }

    @spoil_if_disputed(trigger)
  }
}

fn Keeper.spoil_if_disputed(edit self, trigger: Trigger) {
  claim not (@book.has_fired(trigger) and @book.has_disputed_count(trigger.number))
  claim only_spoils_disputed(old @book, @book)

  if not @book.relies_on(trigger) or @book.ledger.is_fired(trigger.number) { return }
  note = @book.find_dispute(trigger.number) else return
  @enter(:withdrawn(Withdrawal { trigger, note }))
}

spec fn only_spoils_disputed(before: Logbook, after: Logbook) -> Bool {
  identical(after.sightings, before.sightings)
    and identical(after.strays, before.strays)
    and identical(after.triggers, before.triggers)
    and after.reach_ms == before.reach_ms
    and after.details.size == before.details.size
    and every number, details in before.details {
      after.details[number].time == details.time
        and (identical(after.details[number], details) or before.has_disputed_count(number))
    }
}

spec fn only_spoils_by_logs(before: Logbook, after: Logbook) -> Bool {
  after.details.size == before.details.size and every number, details in before.details {
    identical(after.details[number], details)
      or (details is Details { time: some(time), setup: some(own), .. }
        and after.is_disputed(own, time))
  }
}

// It's harmless to hear a line again, as happens to every line after a restart. For that, a line
// that answers no request is saved too, or it could be taken to answer one that was made since.
pub fn Keeper.hear(edit self, line: SequencerLine, now: MonotonicTime) {
  claim is_dealt_with(@book, line)
  claim if is_dealt_with(old @book, line) { identical(self, old self) }

  // A new line about a request on the list answers it.
  claim if not is_dealt_with(old @book, line) {
    match line {
      :fired(trigger) => @book.has_fired(trigger) or not old @book.ledger.is_on_list(trigger.number)
      :skipped(skip) =>
        skip.number < @book.ledger.first_requested or not old @book.ledger.is_on_list(skip.number)
    }
  }

  // A sound shot is only taken back for a trigger that overlaps it.
  claim every number, details in old @book.details {
    if is_sound(details) and not identical(@book.details[number], details) {
      line is :fired(trigger) and is_overlapped(@book, number, trigger)
    }
  }

  match line {
    :skipped(skip)
      if skip.number < @book.ledger.first_requested or @book.early_skips.has(skip) => {}
    :skipped(skip) if @book.ledger.is_on_list(skip.number) => @skip_before(skip.number + 1)
    :skipped(skip) => @enter(:early_skip(skip))
    :fired(trigger) if @book.triggers.has(trigger) => {}
    :fired(trigger) if @book.ledger.is_on_list(trigger.number) => {
      @skip_before(trigger.number)
      @enter(:fired(trigger))
      @assembler.open_shot(trigger, now)
      @spoil_overlapping(trigger)
    }
    :fired(trigger) => {
      @enter(:unrequested(trigger))
      @spoil_overlapping(trigger)
    }
  }
}

spec fn is_overlapped(book: Logbook, number: Int, trigger: Trigger) -> Bool {
  book.details.get(number)?.time is some(time) and overlap(book.plan.timing, time, trigger.time)
}

// Settles the shots that can't be made whole, and returns those that now are.
pub fn Keeper.close_shots(edit self, now: MonotonicTime) -> List<Job> {
  claim every job in result { has_own_lines(@book, @assembler.instruments, job) }

  var jobs = List<Job>()
  for closed in @assembler.close_shots(@book.triggers, now) {
    invariant every job in jobs { has_own_lines(@book, @assembler.instruments, job) }
    invariant every at, details in old @book.details { @book.details[at].time == details.time }
    invariant has_no_new_risk(old @book, @book) and has_no_new_sound_shot(old @book, @book)

    number = closed.number
    prove if closed.outcome is :whole(assembly) {
      @book.details.get(number)?.time is some(time)
        and is_on_time(@book.plan.timing, @assembler.instruments, assembly, time)
    }

    match closed.outcome {
      :whole(assembly) => jobs.push(Job { number, assembly })
      :spoiled(mismatch) => @enter_finding(number, findings.of_mismatch(mismatch))
    }
  }

  jobs
}

// The job's pictures and readings were due for its own shot's trigger.
spec fn has_own_lines(book: Logbook, instruments: [Name], job: Job) -> Bool {
  book.details.get(job.number)?.time is some(time)
    and is_on_time(book.plan.timing, instruments, job.assembly, time)
}

// Judges what a job's shot showed.
pub fn Keeper.settle(edit self, number: Size, measurement: Measurement) {
  claim @book.details.size == old @book.details.size
  claim if old @book.ledger.is_fired(number) { identical(@book.details[number].setup, @book.setup) }
  claim if old @book.ledger.is_fired(number) {
    details = @book.details[number]
    subject = @book.ledger.shots[number].subject
    match measurement {
      _
        if details is Details { time: some(time), setup: some(own), .. }
          and @book.sightings.has_repeat(own, time) =>
            details.finding?.fault == :doubtful and details.finding?.atoms is none
      :counted(count, _)
        if @book.rules_out_size(number, count.size)
          or (details is Details { time: some(time), setup: some(own), .. }
            and @book.is_disputed(own, time)) =>
              details.finding?.fault == :doubtful and details.finding?.atoms is none
      :counted(count, values) => details.finding?.atoms == count.atoms
        and details.finding?.size == count.size
        and details.finding?.light == count.light
        and is_sound(details) == meets_plan(@book.plan, subject, count, values)
        and details.finding?.only_blames_readings()
          == (has_steady_light(@book.plan, count) and not are_in_range(@book.plan, values))
      :incomplete(_) => details.finding?.fault == :incomplete
      :doubtful(_) => details.finding?.fault == :doubtful and details.finding?.atoms is none
    }
  }

  claim every other, details in old @book.details {
    identical(@book.details[other], details)
      or (other == number and old @book.ledger.is_fired(number))
  }

  if @book.find_repeat(number) is some(note) {
    return @enter_finding(number, findings.doubtful(note))
  }

  finding = match measurement {
    :counted(count, _) if @book.rules_out_size(number, count.size) =>
      findings.doubtful(notes.other_size)
    :counted(_, _) if @book.has_close_stray(number) => findings.doubtful(notes.stray)
    :counted(count, values) =>
      findings.judge(@book.plan, @book.ledger.shots[number].subject, count, values)
    :incomplete(note) => findings.incomplete(note)
    :doubtful(note) => findings.doubtful(note)
  }

  @enter_finding(number, finding)
}

// Fixes the pictures' size, if the first reference to pass is now known. Later shots may have been
// counted before it was.
pub fn Keeper.fix_size(edit self) {
  claim @book.sizing == ((old @book.sizing) else (old @book).find_sizing())
  claim only_spoils_odd_sizes(old @book, @book)

  if @book.sizing is not none { return }
  first = @book.find_sizing() else return
  @enter(:sized(first))
  for number in first.number..@book.details.size {
    invariant every earlier in 0..number { not @book.has_odd_size(earlier) }

    if @book.has_odd_size(number) {
      time = @book.details[number].time else panic("a shot with a count has a trigger")
      @enter(:withdrawn(Withdrawal { trigger: Trigger { time, number }, note: notes.other_size }))
    }
  }
}

spec fn only_spoils_odd_sizes(before: Logbook, after: Logbook) -> Bool {
  after.details.size == before.details.size and every number, details in before.details {
    identical(after.details[number], details)
      or (details.finding?.size is some(size) and after.rules_out_size(number, size))
  }
}

pub fn Keeper.fill_request_list(edit self) {
  // While a setting is short of its target, some shot is on the list or being worked on.
  claim @book.ledger.is_finished()
    or any shot in @book.ledger.shots { shot.stage is :requested | :fired }

  (interval, list_size) = (@book.plan.reference.interval, @book.plan.list_size)
  while schedule.next_request(@book.ledger, interval, list_size) is some(subject) {
    @enter(:requested(Request { number: @book.ledger.shots.size, subject: @book.name_of(subject) }))
  }
}

pub fn Keeper.take_unsaved(edit self) -> List<Entry> { replace(edit @unsaved, []) }

// A trigger may be logged after its pictures, and by then one of them may have filled a gap in a
// shot that it overlaps. So that shot is spoiled however far it has got, even if it's accepted.
fn Keeper.spoil_overlapping(edit self, trigger: Trigger) {
  claim every other: Trigger {
    not may_be_mixed_up(@book, trigger, other) and not may_be_mixed_up(@book, other, trigger)
  }

  claim only_spoils_near(old @book, @book, trigger)
  claim if (old @book).triggers.has(trigger) { @book.triggers.has(trigger) }

  if @book.triggers.find_overlapping(@book.plan.timing, trigger) is none { return }
  length = matching.lead(@book.plan.timing) + matching.tail(@book.plan.timing)
  near = @watched.list_between(trigger.time - length, trigger.time + length)
  crowd = near.filter(other => other != trigger) + [trigger]
  prove every other: Trigger {
    if may_be_mixed_up(@book, other, trigger) { crowd.has(other) }
  }

  for at, crowded in crowd {
    invariant has_no_new_risk(old @book, @book)
    invariant every done in crowd[..at] { not @book.relies_on(done) }

    if @book.relies_on(crowded) { @enter(:overlapped(crowded)) }
    @watched.remove(crowded)
  }
}

spec fn only_spoils_near(before: Logbook, after: Logbook, trigger: Trigger) -> Bool {
  identical(after.plan, before.plan)
    and after.details.size == before.details.size
    and every number, details in before.details {
      identical(after.details[number], details) or is_overlapped(after, number, trigger)
    }
}

// The list is run in order, so a report of one request means that those before it were passed over.
fn Keeper.skip_before(edit self, end: Int) {
  claim identical(@book.details, old @book.details) and @book.ledger.first_requested >= end
  claim @book.sizing == old @book.sizing

  for number in @book.ledger.first_requested..end { @enter(:skipped(Skip { number })) }
}

// Does nothing if a late trigger spoiled the shot while it was being assembled or estimated.
fn Keeper.enter_finding(edit self, number: Size, finding: Finding) {
  if @book.ledger.is_fired(number) { @enter(:settled(Settlement { number, finding })) }
}

fn Keeper.enter(edit self, entry: Entry) {
  proved require entry is not (:setup(_) | :kept(_))
  claim if entry is :fired(trigger) { @book.has_fired(trigger) }
  claim if entry is :stray(new) {
    @book.strays.has(new.time) and @book.strays.has_all(old @book.strays)
  }

  claim if entry is :early_skip(skip) { @book.early_skips.has(skip) }
  claim every number, details in old @book.details {
    if is_sound(details) and entry is not (:overlapped(_) | :withdrawn(_)) {
      number < @book.details.size and identical(@book.details[number], details)
    }
  }

  claim if entry is not :stray(_) { identical(@book.strays, old @book.strays) }
  claim if entry is not (:fired(_) | :unrequested(_)) {
    identical(@book.triggers, old @book.triggers)
  }

  claim if entry is not :seen(_) { identical(@book.sightings, old @book.sightings) }
  claim logbook.limits_disputes(entry, old @book, @book)

  // Only fixing the size or a new count can leave a count of another size.
  claim if entry is not :sized(_) { @book.sizing == old @book.sizing }
  claim if entry is not :sized(_) {
    every number in 0..@book.details.size {
      if @book.has_odd_size(number) and not (old @book).has_odd_size(number) {
        entry is :settled(settlement)
          and settlement.number == number
          and settlement.finding.atoms is not none
      }
    }
  }

  claim if entry is not (:seen(_) | :stray(_) | :settled(_) | :sized(_)) {
    has_no_new_dispute(old @book, @book) and has_no_new_odd_size(old @book, @book)
  }

  // Only a new trigger can put a shot at risk.
  claim every own: Trigger {
    every other: Trigger {
      if may_be_mixed_up(@book, own, other) and not may_be_mixed_up(old @book, own, other) {
        entry is :fired(new) | :unrequested(new) and (new == own or new == other)
      }
    }
  }

  @book.apply(entry) catch e { panic("the keeper's own entry was refused: {e}") }
  if entry is :fired(trigger) { @watched.put(trigger, ()) }
  @unsaved.push(entry)
}
