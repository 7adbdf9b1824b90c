// Reads a whole shot's pictures and counts its atoms.
import cores
import io
import ./findings { Measurement }
import ./imaging
import ./keeper { Job }
import ./lab { Lab }
import ./matching { Assembly }
import ./pgm
import ./plan { Plan }

type Files { atoms: List<u8>, probe: List<u8>, dark: List<u8> }

// Returns none if the task is canceled. Like a failing disk, that says nothing about the shot.
pub fn estimate(folder: Lab, plan: Plan, job: Job) -> Measurement? {
  files = read_pictures(folder, job.assembly) catch e {
    if e.reason is :missing { return :incomplete(e.unquoted()) }
    fail e
  }

  cores.compute(() => examine(plan, job, files))
}

fn read_pictures(folder: Lab, assembly: Assembly) -> Files {
  Files {
    atoms: io.read(folder.picture(assembly.atoms.time)),
    probe: io.read(folder.picture(assembly.probe.time)),
    dark: io.read(folder.picture(assembly.dark.time)),
  }
}

fn examine(plan: Plan, job: Job, files: Files) -> Measurement {
  atoms = pgm.decode(files.atoms) else return :doubtful("the atoms picture is damaged")
  probe = pgm.decode(files.probe) else return :doubtful("the probe picture is damaged")
  dark = pgm.decode(files.dark) else return :doubtful("the dark picture is damaged")
  count = imaging.count_atoms(plan.imaging, atoms, probe, dark) catch doubt {
    return :doubtful(doubt.message)
  }

  values = job.assembly.readings.map(part => part.value else panic("a reading has a value"))
  :counted(count, values)
}
