// The logs dispute a shot if two different lines fit one of its places, or a stray is too close.
part of logbook

// True if two different lines fit one place of the shot with this trigger, or a stray is too close.
pub spec fn Logbook.is_disputed(self, setup: Setup, trigger: Int) -> Bool {
  @sightings.has_repeat(setup, trigger)
    or @strays.has_close(@sightings, @triggers, setup.timing, trigger)
}

// True if this shot has a count, though the logs put it in doubt by the setup it was judged under.
pub spec fn Logbook.has_disputed_count(self, number: Int) -> Bool {
  @details.get(number)
      is some(Details { time: some(time), finding: some(finding), setup: some(own), .. })
    and finding.atoms is not none
    and @is_disputed(own, time)
}

pub spec fn Logbook.is_near(self, number: Int, time: Int) -> Bool {
  @details.get(number)?.time is some(own) and (time - own).abs() <= @reach_ms
}

spec fn is_in_reach(setup: Frozen<Setup>?, reach_ms: Int) -> Bool {
  if setup is some(own) { strays.reach(own.timing) <= reach_ms }
}

// Returns a note if the logs put a shot in doubt.
pub fn Logbook.find_dispute(self, number: Size) -> Text? {
  claim if @details[number].finding?.atoms is not none {
    (result is not none) == @has_disputed_count(number)
  }

  if @find_repeat(number) is some(note) { return note }
  if @has_close_stray(number) { notes.stray } else { none }
}

// Returns a note if two different lines fit one of a shot's places.
pub fn Logbook.find_repeat(self, number: Size) -> Text? {
  (setup, time) = (try @setup_for(number), try @details[number].time)
  notes.repeated(try @sightings.find_repeat(setup, time))
}

pub fn Logbook.has_close_stray(self, number: Size) -> Bool {
  (some(setup), some(time)) = (@setup_for(number), @details[number].time) else return false
  @strays.is_any_close(@sightings, @triggers, setup.timing, time)
}

// A shot that has been judged goes by the setup of that time, and is exempt if it has none.
fn Logbook.setup_for(self, number: Size) -> read Frozen<Setup>? {
  if @details[number].finding is none { @setup } else { @details[number].setup }
}

// True if this picture fits no place of any logged trigger, but isn't yet known as a stray.
pub fn Logbook.awaits_trigger(self, picture: Millis) -> Bool {
  if @strays.has(picture) { return false }
  owner = @triggers.find_between(picture - @reach_ms, picture + @reach_ms, (trigger, when_read) => {
    @timing_of(trigger, when_read) is some(timing)
      and matching.has_place(timing, trigger.time, picture)
  })

  owner is none
}

// A trigger's places go by the timing that its shot is judged under, or else by the one that it was
// read under. So a change of plan makes no strays of the pictures that came before it.
fn Logbook.timing_of(self, trigger: Trigger, when_read: Timing?) -> Timing? {
  Trigger { time, number } = trigger
  if @details.get(number)?.time == time and @setup_for(number) is some(own) { return own.timing }
  when_read else @first_setup?.timing
}

// True if this shot has a count, and will lose it unless a trigger is logged for this picture.
pub fn Logbook.is_threatened_by(self, number: Size, picture: Millis) -> Bool {
  Details { time: some(time), finding: some(finding), setup: some(own), .. } =
    @details[number] else return false
  finding.atoms is not none
    and strays.is_close(@sightings, @triggers, own.timing, time, picture)
    and @awaits_trigger(picture)
}

// The plan's instruments, and those that have left it but could still spoil a count.
pub fn Logbook.instruments_to_follow(self) -> List<Name> {
  var names = Set.of(@plan.instrument_names())
  for details in @details {
    if details.finding?.atoms is not none and details.setup is some(own) {
      names.extend(own.instruments)
    }
  }

  names.keys()
}
