// Applies an entry, which is the only way to change a logbook.
part of logbook

// Why an entry can't follow those before it, under this plan.
pub type Conflict =
  | unknown_setting(Text)
  | over_target(Text)
  | out_of_turn(Int)
  | other_scale(used: Scale, wanted: Scale)

pub Conflict is Shown {
  fn text(self) -> LogLine {
    match self {
      :unknown_setting(name) => "{name} has been requested, but isn't in the plan"
      :over_target(name) => "{name} has had more shots requested than the plan's target"
      :out_of_turn(number) => "the entry for shot {number} is out of turn"
      :other_scale(used, wanted) =>
        "the imaging can't change, as shots have been counted with it: {used.differences(wanted)}"
    }
  }
}

// The terms in these claims are in changes.stet.
pub fn Logbook.apply(edit self, entry: Entry) {
  claim if fails { identical(self, old self) }
  claim identical(@plan, old @plan)
  claim if entry is :kept(Keep { number }) { succeeds == may_keep(old self, number) }
  claim if entry is :early_skip(_) | :seen(_) | :stray(_) { succeeds }
  claim if succeeds { records_setup(entry, old self, self) }
  claim if succeeds { records_size(entry, old self, self) }
  claim if succeeds { records_requests(entry, old self, self) }
  claim if succeeds { records_sequencer_line(entry, old self, self) }
  claim if succeeds { records_sighting(entry, old self, self) }
  claim if succeeds { records_details(entry, old self, self) }
  claim if succeeds { records_acceptance(entry, old self, self) }
  claim if succeeds { limits_disputes(entry, old self, self) }

  match entry {
    :requested(request) => @request(request)
    :skipped(Skip { number }) => @skip(number)
    :fired(trigger) => @fire(trigger)
    :unrequested(trigger) => @triggers.put(trigger, @setup?.timing)
    :settled(Settlement { number, finding }) => @settle(number, finding)
    :overlapped(trigger) => @withdraw(trigger, notes.overlap)
    :early_skip(skip) => _ = @early_skips.add(skip)
    :setup(next) => @change_setup(next)
    :seen(sighting) => @sightings.add(sighting)
    :withdrawn(Withdrawal { trigger, note }) => @withdraw(trigger, note)
    :kept(Keep { number }) => @keep(number)
    :sized(first) => @fix_size(first)
    :stray(Stray { time }) => @strays.add(time)
  }
}

fn Logbook.request(edit self, request: Request) {
  Request { number, subject: name } = request
  if number != @ledger.shots.size { fail Conflict.out_of_turn(number) }
  subject = @subject_named(name) else fail Conflict.unknown_setting(name)
  if not @ledger.has_room_for(subject) { fail Conflict.over_target(name) }
  @ledger.request(subject)
  @details.push(Details {})
}

fn Logbook.skip(edit self, number: Size) {
  @check_is_next(number)
  @ledger.skip()
  decide_blocks(edit @ledger)
}

fn Logbook.fire(edit self, trigger: Trigger) {
  @check_is_next(trigger.number)
  @ledger.fire()
  @details[trigger.number].time = trigger.time
  @triggers.put(trigger, @setup?.timing)
}

fn Logbook.settle(edit self, number: Size, finding: Finding) {
  if not @ledger.is_fired(number) { fail Conflict.out_of_turn(number) }
  @ledger.settle(number, finding.fault)
  @details[number].finding = finding
  @details[number].setup = @setup
  prove follows_from(@ledger, @details)
  decide_blocks(edit @ledger)
}

// The count is dropped too, since it may have come from the wrong pictures.
fn Logbook.withdraw(edit self, trigger: Trigger, note: Str) {
  if not @relies_on(trigger) { fail Conflict.out_of_turn(trigger.number) }
  number = Size(trigger.number)
  @ledger.withdraw(number)
  @details[number].finding = findings.doubtful(note)
  prove follows_from(@ledger, @details)
  decide_blocks(edit @ledger)
}

fn Logbook.keep(edit self, number: Size) {
  claim succeeds == may_keep(old self, number)
  claim if succeeds { @ledger.shots.get(number)?.stage is some(:accepted(_, _)) }

  match keeping.find_obstacle_to_entry(self, number) {
    none => {}
    some(:no_room) => fail Conflict.over_target(@name_of(@ledger.shots[number].subject))
    some(_) => fail Conflict.out_of_turn(number)
  }

  @ledger.keep(number)
  edit finding = @details[number].finding else panic("a doubtful shot has a finding")
  (finding.fault, finding.note) = (none, notes.kept)
  @details[number].is_kept = true
}

fn Logbook.change_setup(edit self, next: Setup) {
  @check_scale(next.scale)
  @setup = Frozen.of(next)
  if @first_setup is none { @first_setup = @setup }
  @reach_ms = max(@reach_ms, strays.reach(next.timing))
}

fn Logbook.fix_size(edit self, first: Sizing) {
  if @sizing is not none or @find_sizing() != first { fail Conflict.out_of_turn(first.number) }
  @sizing = first
}

// A block only waits for its shots to be settled, so this follows each entry that may settle one.
fn decide_blocks(edit ledger: Ledger) {
  while ledger.decide_block() {}
}

fn Logbook.subject_named(self, name: Str) -> Subject? {
  if name == plan.reference_name { return :reference }
  :setting(try @plan.settings.find_where(setting => setting.name == name))
}

fn Logbook.check_is_next(self, number: Int) {
  if number != @ledger.first_requested or not @ledger.is_on_list(number) {
    fail Conflict.out_of_turn(number)
  }
}
