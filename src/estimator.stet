// Reads a whole shot's pictures and counts its atoms.
import cores
import io
import ./findings { Measurement }
import ./imaging { Count, Doubt }
import ./keeper { Job }
import ./lab { Lab }
import ./matching { PictureTimes }
import ./pgm
import ./plan { Plan }

pub type Files { atoms: List<u8>, probe: List<u8>, dark: List<u8> }

// Returns none if the task is canceled. Like a failing disk, that says nothing about the shot.
pub fn estimate(folder: Lab, plan: Plan, job: Job) -> Measurement? {
  files = read_pictures(folder, job.assembly.picture_times()) catch e {
    if e.reason is :missing { return :incomplete(e.unquoted()) }
    fail e
  }

  cores.compute(() => examine(plan, job, files))
}

pub fn read_pictures(folder: Lab, times: PictureTimes) -> Files {
  Files {
    atoms: io.read(folder.picture(times.atoms)),
    probe: io.read(folder.picture(times.probe)),
    dark: io.read(folder.picture(times.dark)),
  }
}

pub fn Files.count_atoms(self, plan: Plan) -> Count {
  atoms = pgm.decode(@atoms) else fail Doubt.atoms_damaged
  probe = pgm.decode(@probe) else fail Doubt.probe_damaged
  dark = pgm.decode(@dark) else fail Doubt.dark_damaged
  imaging.count_atoms(plan.imaging, atoms, probe, dark)
}

fn examine(plan: Plan, job: Job, files: Files) -> Measurement {
  count = files.count_atoms(plan) catch doubt { return :doubtful(doubt.message) }
  values =
    job.assembly.readings.map(line => line.reading?.value else panic("a reading has a value"))
  :counted(count, values)
}
