// All that's known about a measurement. It changes only by entries, so applying the same entries
// again rebuilds it.
import json { Json }
import ./assembler { Trigger }
import ./average { Average }
import ./feeds { SkipLine }
import ./findings { Finding }
import ./ledger { Ledger, Subject }
import ./plan { Millis, Name, Plan }

// An entry names its setting, and says whether its shot was sound. So the plan can be reordered or
// given new bounds without changing the past.
pub type Entry =
  | requested(Request)
  | skipped(Skip)
  | fired(Trigger)
  | unrequested(Trigger)
  | settled(Settlement)
  | overlapped(Trigger)   // another trigger is too close to this shot's
  | early_skip(SkipLine)  // its number hadn't been requested, so it's ignored for good

pub Entry is Json {
  tag = :member("event")
  is_saved = true
}

pub data Request { number: Size, subject: Name }
pub data Skip { number: Size }
pub data Settlement { number: Size, finding: Finding }

// Why an entry can't follow those before it, under this plan.
pub type Conflict = unknown_setting(Text) | over_target(Text) | out_of_turn(Int)

pub Conflict is Shown {
  fn text(self) -> LogLine {
    match self {
      :unknown_setting(name) => "{name} has been requested, but isn't in the plan"
      :over_target(name) => "{name} has had more shots requested than the plan's target"
      :out_of_turn(number) => "the entry for shot {number} is out of turn"
    }
  }
}

pub data Details { time: Millis? = none, finding: Finding? = none }

pub type Logbook {
  pub readonly plan: Plan,
  pub readonly ledger: Ledger,
  pub readonly details: List<Details> = [],  // one for each of the ledger's shots
  pub readonly averages: List<Average>,      // one for each setting, of its accepted shots
  pub readonly unrequested: List<Trigger> = [],
  pub readonly early_skips: Set<SkipLine> = Set(),
}
  // The ledger keeps to the plan's own targets.
  claim @ledger.tallies.size == @plan.settings.size
  claim every index, tally in @ledger.tallies { tally.target == @plan.settings[index].target }

pub fn Logbook.new(take plan: Plan) -> Logbook {
  ledger = Ledger(plan.settings.map(setting => setting.target))
  averages = List.filled(plan.settings.size, Average())
  Logbook { plan, ledger, averages }
}

pub fn Logbook.name_of(self, subject: Subject) -> Name {
  if subject is :setting(index) { @plan.settings[index].name } else { plan.reference_name }
}

// True if this is the trigger of a shot that has a count, or may yet get one.
pub fn Logbook.relies_on(self, trigger: Trigger) -> Bool {
  details = @details.get(trigger.number) else return false
  details.time == trigger.time and (details.finding is none or details.finding?.atoms is not none)
}

pub fn Logbook.apply(edit self, entry: Entry) {
  match entry {
    :requested(Request { number, subject: name }) => {
      if number != @ledger.shots.size { fail Conflict.out_of_turn(number) }
      subject = @subject_named(name) else fail Conflict.unknown_setting(name)
      if not @ledger.has_room_for(subject) { fail Conflict.over_target(name) }
      @ledger.request(subject)
      @details.push(Details {})
    }
    :skipped(Skip { number }) => {
      @check_is_next(number)
      @ledger.skip()
    }
    :fired(Trigger { time, number }) => {
      @check_is_next(number)
      @ledger.fire()
      @details[number].time = time
    }
    :unrequested(trigger) => @unrequested.push(trigger)
    :early_skip(skip) => _ = @early_skips.add(skip)
    :settled(Settlement { number, finding }) => {
      if not @ledger.is_fired(number) { fail Conflict.out_of_turn(number) }
      @ledger.settle(number, finding.fault)
      @details[number].finding = finding
    }
    :overlapped(trigger) => {
      if not @relies_on(trigger) { fail Conflict.out_of_turn(trigger.number) }
      @withdraw(Size(trigger.number))
    }
  }

  @decide_blocks()
}

fn Logbook.subject_named(self, name: Str) -> Subject? {
  if name == plan.reference_name { return :reference }
  :setting(try @plan.settings.find_where(setting => setting.name == name))
}

fn Logbook.check_is_next(self, number: Int) {
  if number != @ledger.first_requested or not @ledger.is_on_list(number) {
    fail Conflict.out_of_turn(number)
  }
}

// The count is dropped too, since it may have come from the other shot's pictures.
fn Logbook.withdraw(edit self, number: Size) {
  was_in_use = @ledger.shots[number].stage is :accepted(_, _) | :passed
  @ledger.withdraw(number)
  @details[number].finding = findings.of_mismatch(@plan, :crowded)

  // Subtracting a wild count would leave its rounding error behind, so the averages start again.
  if was_in_use {
    @averages = List.filled(@averages.size, Average())
    @average_from(0)
  }
}

fn Logbook.decide_blocks(edit self) {
  start = @ledger.first_undecided
  while @ledger.decide_block() {}
  @average_from(start)
}

fn Logbook.average_from(edit self, start: Size) {
  for number in start..@ledger.first_undecided {
    shot = @ledger.shots[number]
    if shot.stage is :accepted(_, _) and shot.subject is :setting(index) {
      atoms = @details[number].finding?.atoms else panic("a sound shot has a count")
      @averages[index].add(F64(atoms))
    }
  }
}
