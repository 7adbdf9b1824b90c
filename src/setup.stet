// The parts of the plan that a shot's count still depends on after it's judged. The journal keeps
// them, since the plan may change.
import system
import ./plan { Finite, Imaging, Name, Plan, Region, Timing }

pub data Setup { timing: Timing, instruments: List<Name>, scale: Scale }

// Counts can only be averaged if they were made with the same one.
pub data Scale {
  atoms_per_pixel: Finite,
  region: Region? = none,
  light_region: Region? = none,
  saturation_intensity: Finite? = none,
}

pub fn Setup.of(plan: Plan) -> Setup {
  Imaging { atoms_per_pixel, region, light_region, saturation_intensity, .. } = plan.imaging
  scale = Scale { atoms_per_pixel, region, light_region, saturation_intensity }
  Setup { timing: plan.timing, instruments: plan.instrument_names(), scale }
}

pub spec fn Setup.is_of(self, plan: Plan) -> Bool {
  @timing == plan.timing
    and @instruments == plan.instruments.map(instrument => instrument.name)
    and @scale.atoms_per_pixel == plan.imaging.atoms_per_pixel
    and @scale.region == plan.imaging.region
    and @scale.light_region == plan.imaging.light_region
    and @scale.saturation_intensity == plan.imaging.saturation_intensity
}

pub fn Scale.without_corrections(self) -> Scale {
  Scale { ..self, light_region: none, saturation_intensity: none }
}

// Says what has to be put back to get from the wanted scale to this one.
pub fn Scale.differences(self, wanted: Scale) -> LogLine {
  var changes = List<Text>()
  if wanted.atoms_per_pixel != @atoms_per_pixel {
    changes.push("atoms_per_pixel was {@atoms_per_pixel}")
  }

  if wanted.region != @region { changes.push("region {describe(@region)}") }
  if wanted.light_region != @light_region { changes.push("light_region {describe(@light_region)}") }
  if wanted.saturation_intensity != @saturation_intensity {
    changes.push(match @saturation_intensity {
      some(intensity) => "saturation_intensity was {intensity}"
      none => "saturation_intensity wasn't given"
    })
  }

  system.unquoted_line(changes.join(", and "))
}

fn describe(region: Region?) -> Text {
  Region { left, top, width, height } = region else return "wasn't given"
  "had left {left}, top {top}, width {width} and height {height}"
}
