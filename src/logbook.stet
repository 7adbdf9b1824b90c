// All that's known about a measurement. It changes only by entries, so applying the same entries
// again rebuilds it.
part logbook/apply, logbook/changes, logbook/disputes, logbook/scales, logbook/sizes

import ./average { Average }
import ./entries { Entry, Keep, Request, Settlement, Sizing, Skip, Stray, Withdrawal }
import ./feeds { SkipLine }
import ./findings { Finding }
import ./imaging { PictureSize }
import ./keeping { may_keep }
import ./ledger {
  Ledger, Shot, Stage, Subject, has_settled_block, is_confirmed_block, lacks_references,
}
import ./matching { PictureTimes }
import ./notes
import ./plan { Millis, Name, Plan, Timing }
import ./setup { Scale, Setup }
import ./sightings { Sighting, Sightings }
import ./strays { Strays }
import ./triggers { Trigger, TriggerMap, Triggers }

// `setup` is what the shot was judged under, unless it's from a release that didn't save that.
// `is_kept` is true once the operator has overruled its readings, even if it's later taken back.
pub data Details {
  time: Millis? = none,
  finding: Finding? = none,
  setup: Frozen<Setup>? = none,
  is_kept: Bool = false,
}

pub type Logbook {
  pub readonly plan: Plan,
  pub readonly ledger: Ledger,
  pub readonly details: List<Details> = [],  // one for each of the ledger's shots
  pub readonly triggers: Triggers,
  pub readonly early_skips: Set<SkipLine> = Set(),
  pub readonly setup: Frozen<Setup>? = none,  // the latest run's
  // This stands in for the setup of the shots that were judged before any was saved.
  pub readonly first_setup: Frozen<Setup>? = none,
  // Under no setup so far can a line that's further than this from a trigger matter to its shot.
  pub readonly reach_ms: Int = 0,
  // A second line for a place may come at any time, and by then the first may have left its log.
  pub readonly sightings: Sightings,
  pub readonly strays: Strays,
  pub readonly sizing: Sizing? = none,
}
  // The ledger keeps to the plan's own targets.
  claim @ledger.tallies.size == @plan.settings.size
  claim every index, tally in @ledger.tallies { tally.target == @plan.settings[index].target }

  // Where each shot stands follows from what was found.
  claim follows_from(@ledger, @details)

  // Every shot's trigger is among the logged ones.
  claim every trigger: Trigger {
    if @details.get(trigger.number)?.time == trigger.time { @triggers.has(trigger) }
  }

  // No block that could be decided is left waiting.
  claim not has_settled_block(@ledger.shots, @ledger.first_undecided)

  // All the counts that are in an average, or may come to be, were made on one scale.
  claim are_on_scale(@ledger.shots, @details, @setup?.scale)

  // A count that was made before any setup was saved is never joined by a corrected one.
  claim if @setup is some(latest) and has_corrections(latest.scale) {
    every number, shot in @ledger.shots {
      if shot.stage is :held | :accepted(_, _) { @details.get(number)?.setup is not none }
    }
  }

  // Such a count is taken to be on the first setup's scale, and is never joined by another's.
  claim (@first_setup is none) == (@setup is none)
  claim if @setup is none {
    every details in @details { details.setup is none }
  }
  claim every number, shot in @ledger.shots {
    if shot.stage is :held | :accepted(_, _) and @details.get(number)?.setup is none {
      @first_setup?.scale.without_corrections() == @setup?.scale
    }
  }

  // No line that could put a shot in doubt is out of reach.
  claim is_in_reach(@setup, @reach_ms)
  claim every details in @details { is_in_reach(details.setup, @reach_ms) }

// Only looks at the shots before `end`.
spec fn are_averages_of(averages: [Average], shots: [Shot], details: [Details], end: Int) -> Bool {
  every index, average in averages {
    average.count == range_list(0, end).count(number => counts_for(shots, number, index))
      and average.total == range_list(0, end).sum(number => share(shots, details, number, index))
  }
}

spec fn counts_for(shots: [Shot], number: Int, index: Int) -> Bool {
  shots.get(number) is some(Shot { subject: :setting(own), stage: :accepted(_, _) })
    and own == index
}

spec fn share(shots: [Shot], details: [Details], number: Int, index: Int) -> Int {
  if counts_for(shots, number, index) { details.get(number)?.finding?.atoms else 0 } else { 0 }
}

spec fn follows_from(ledger: Ledger, details: [Details]) -> Bool {
  details.size == ledger.shots.size
    and (every number, shot in ledger.shots { explains(details[number], shot.stage) })
    and every number, shot in ledger.shots {
      if is_sound(details[number]) and shot.stage is :rejected(_) {
        shot.subject is :setting(_) and lacks_references(ledger.shots, number)
      }
    }
}

spec fn explains(details: Details, stage: Stage) -> Bool {
  if details.time is none {
    return details.finding is none and stage is :requested | :rejected(:skipped)
  }

  finding = details.finding else return stage is :fired
  match finding.fault {
    some(reason) => stage == :rejected(reason)
    none => stage is :passed | :held | :accepted(_, _) | :rejected(:unconfirmed)
  }
}

pub spec fn is_sound(details: Details) -> Bool {
  details.finding is some(found) and found.fault is none
}

// True if these are two reference shots that were found sound, with no other between them.
spec fn are_sound_references(book: Logbook, before: Int, after: Int) -> Bool {
  shots = book.ledger.shots
  0 <= before < after < shots.size
    and is_sound(book.details[before])
    and is_sound(book.details[after])
    and every number in before..=after {
      (shots[number].subject is :reference) == (number == before or number == after)
    }
}

// A shot counts only if it and the reference shots on both sides of it were found sound.
pub proof fn only_sound_shots_count(book: Logbook, number: Size) {
  require number < book.ledger.shots.size
  claim if book.ledger.shots[number].stage is :accepted(before, after) {
    before < number < after
      and is_sound(book.details[number])
      and are_sound_references(book, before, after)
  }
}

// And then it does count, once every shot up to the second reference has come in.
pub proof fn every_sound_shot_counts(book: Logbook, before: Size, number: Size, after: Size) {
  require before < number < after, are_sound_references(book, before, after)
  require is_sound(book.details[number])
  require every earlier in 0..=after { book.ledger.shots[earlier].is_settled() }
  claim book.ledger.shots[number].stage is :accepted(_, _)

  // Its block has been decided,
  prove after < book.ledger.first_undecided

  // and with those references it can't have been unconfirmed.
  prove is_confirmed_block(book.ledger.shots, before, after)
}

pub fn Logbook.new(take plan: Plan) -> Logbook {
  ledger = Ledger(plan.settings.map(setting => setting.target))
  Logbook { plan, ledger, triggers: TriggerMap.new(), sightings: Sightings(), strays: Strays() }
}

pub fn Logbook.name_of(self, subject: Subject) -> Name {
  if subject is :setting(index) { @plan.settings[index].name } else { plan.reference_name }
}

pub fn Logbook.averages(self) -> List<Average> {
  // Each setting's average is of its accepted shots, each once, and of no others.
  claim are_averages_of(result, @ledger.shots, @details, @ledger.shots.size)
  claim result.size == @plan.settings.size

  var averages = List.filled(@plan.settings.size, Average())
  for number, shot in @ledger.shots {
    invariant are_averages_of(averages, @ledger.shots, @details, number)

    if shot.stage is :accepted(_, _) and shot.subject is :setting(index) {
      atoms = @details[number].finding?.atoms else panic("a sound shot has a count")
      averages[index].add(atoms)
    }
  }

  averages
}

pub spec fn Logbook.has_fired(self, trigger: Trigger) -> Bool {
  0 <= trigger.number < @details.size and @details[trigger.number].time == trigger.time
}

// True if this is the trigger of a shot that has a count, or may yet get one.
pub fn Logbook.relies_on(self, trigger: Trigger) -> Bool {
  claim if @has_fired(trigger) and @ledger.shots[trigger.number].stage is not :rejected(_) {
    result
  }

  details = @details.get(trigger.number) else return false
  details.time == trigger.time and (details.finding is none or details.finding?.atoms is not none)
}

// Returns the pictures that a shot's count was made from, unless the journal is too old to say.
// They needn't be saved with the count, since a shot only keeps one while no other picture fits.
pub fn Logbook.find_pictures(self, number: Size) -> PictureTimes? {
  claim every times: PictureTimes {
    (result == times)
      == (@details[number] is Details { time: some(time), setup: some(own), .. }
        and @sightings.are_only_pictures(own.timing, time, times))
  }

  details = @details[number]
  @sightings.find_pictures(try details.setup?.timing, try details.time)
}
