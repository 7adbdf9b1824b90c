// The parts of the plan that a shot's count still depends on after it's judged. The journal keeps
// them, since the plan may change.
import system
import ./plan { Finite, Name, Plan, Region, Timing }

pub data Setup { timing: Timing, instruments: List<Name>, scale: Scale }

// Counts can only be averaged if they were made with the same one.
pub data Scale { atoms_per_pixel: Finite, region: Region? = none }

pub fn Setup.of(plan: Plan) -> Setup {
  scale = Scale { atoms_per_pixel: plan.imaging.atoms_per_pixel, region: plan.imaging.region }
  Setup { timing: plan.timing, instruments: plan.instrument_names(), scale }
}

pub spec fn Setup.is_of(self, plan: Plan) -> Bool {
  @timing == plan.timing
    and @instruments == plan.instruments.map(instrument => instrument.name)
    and @scale.atoms_per_pixel == plan.imaging.atoms_per_pixel
    and @scale.region == plan.imaging.region
}

// Says what has to be put back to get from the wanted scale to this one.
pub fn Scale.differences(self, wanted: Scale) -> LogLine {
  var changes = List<Text>()
  if wanted.atoms_per_pixel != @atoms_per_pixel {
    changes.push("atoms_per_pixel was {@atoms_per_pixel}")
  }

  if wanted.region != @region {
    changes.push(match @region {
      some(Region { left, top, width, height }) =>
        "region had left {left}, top {top}, width {width} and height {height}"
      none => "region wasn't given"
    })
  }

  system.unquoted_line(changes.join(", and "))
}
