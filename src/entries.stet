// The entries that change a logbook. The journal saves them, so their names in JSON can't change.
import json { Json }
import ./feeds { SkipLine }
import ./findings { Finding }
import ./imaging { PictureSize }
import ./plan { Millis, Name }
import ./setup { Setup }
import ./sightings { Sighting }
import ./triggers { Trigger }

// An entry names its setting, and says whether its shot was sound. So the plan can be reordered or
// given new bounds without changing the past.
pub type Entry =
  | requested(Request)
  | skipped(Skip)
  | fired(Trigger)
  | unrequested(Trigger)
  | settled(Settlement)
  | overlapped(Trigger)    // another trigger is too close to this shot's
  | early_skip(SkipLine)   // its number hadn't been requested, so it's ignored for good
  | setup(Setup)           // shots are judged under this from here on
  | seen(Sighting)         // a picture or a reading has been read for the first time
  | withdrawn(Withdrawal)  // a second line, a stray or its size has cost this shot its count
  | kept(Keep)             // the operator has overruled this shot's readings
  | sized(Sizing)          // this reference is the first to pass, and later shots need its size
  | stray(Stray)           // this picture has waited in vain for a trigger

pub Entry is Json {
  tag = :member("event")
  is_saved = true
  withdrawn as "repeated"  // A second line was once the only reason.
}

pub data Request { number: Size, subject: Name }
pub data Skip { number: Size }
pub data Settlement { number: Size, finding: Finding }
pub data Withdrawal { trigger: Trigger, note: Text }
pub data Keep { number: Size }
pub data Sizing { number: Size, size: PictureSize }
pub data Stray { time: Millis }
