// The counts in an average all have to be made on one scale.
part of logbook

// Counts from before any setup was saved had no corrections. Otherwise, they're taken to be on the
// scale of the first setup.
pub fn Logbook.check_scale(self, wanted: Scale) {
  claim fails
    == ((if @setup is some(latest) { latest.scale != wanted } else { has_corrections(wanted) })
      and any shot in @ledger.shots { shot.stage is :held | :accepted(_, _) })

  used = @setup?.scale else wanted.without_corrections()
  if used != wanted and @ledger.shots.any(shot => shot.stage is :held | :accepted(_, _)) {
    fail Conflict.other_scale(used, wanted)
  }
}

spec fn are_on_scale(shots: [Shot], details: [Details], scale: Scale?) -> Bool {
  every number, shot in shots {
    if shot.stage is :held | :accepted(_, _) and details.get(number)?.setup is some(own) {
      scale == own.scale
    }
  }
}

pub spec fn has_corrections(scale: Scale) -> Bool {
  scale.light_region is not none or scale.saturation_intensity is not none
}
