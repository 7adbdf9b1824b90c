# shots

A worker for a repeating ultracold atom experiment. It matches each shot's three pictures and its
instrument readings by trigger time, counts the atoms on every core, and holds the result until the
reference shots on both sides have passed. Spoiled shots go back on the request list.

    shots run LAB          # work until every setting has reached its target
    shots status LAB       # the running averages, and which settings still need data
    shots results LAB      # every shot as CSV
    shots recount LAB      # the averages again, from the pictures and the plan's present imaging
    shots keep LAB NUMBER  # accept a shot that only a wild reading spoiled

`run` prints the averages after each reference shot, and says on standard error why a shot was
spoiled. Stop it or kill it at any time, and the next run carries on. The exit code is 0 when it's
done, 2 for a wrong command line or plan, and 1 for any other failure, such as a plan that doesn't
fit the shots so far.

## Try it
demo/lab.py plays an unreliable apparatus, whose light flickers. This takes about ten seconds.

    stet build -o tmp/shots
    mkdir tmp/lab && cp demo/plan.json tmp/lab
    python3 demo/lab.py tmp/lab > tmp/truth.txt &
    tmp/shots run tmp/lab

The last table looks like this. `atoms` is the mean of the accepted shots, and `error` is its
standard error.

    setting     target  accepted  pending  requested  needs    atoms   error
    hold=10ms       12        12        0          0      0  90759.9  2314.3
    hold=50ms       12        12        0          0      0  71475.4   181.5
    hold=200ms       8         8        0          0      0  26334.4    71.0
    Every setting has reached its target.

To see what the flicker would have done, take `light_region` and `max_light_change` out of
tmp/lab/plan.json, and run `tmp/shots recount tmp/lab`.

## The lab's folder
Use a new folder for each measurement. A TIME is whole milliseconds on a clock that all the
instruments share. Each log is only added to, and a line counts once it has its newline.

| File | Who writes it | What's in it |
|-|-|-|
| plan.json | you | See below |
| out/requests.txt | the worker | `NUMBER SETTING` for each shot that's wanted. SETTING may be `reference` |
| in/sequencer.log | the sequencer | `TIME NUMBER` for each trigger, or `skip NUMBER` |
| in/pictures/TIME.pgm | the camera | A binary PGM picture of 8 or 16 bits, whose maximum is the camera's saturation level |
| in/camera.log | the camera | `TIME`, once that picture's file is complete |
| in/readings/NAME.log | each instrument | `TIME VALUE`, once for each shot |
| out/journal.jsonl | the worker, and `keep` | All that has been read and decided, with checksums. Don't edit it |
| out/last_request.txt | the worker | The highest number that has ever been on the request list |

The sequencer runs the first request whose number is above the last one that it reported. It logs a
shot that nobody requested, such as a warm-up, as number -1. It should log every trigger before
that shot's pictures are logged. A later line is still matched. If it reveals that two shots
overlapped, both are run again, even if one had been accepted. A line that's logged after the worker
has exited is read by the next `run`.

If two different pictures or readings fit one place in a shot, it's doubtful and is run again,
however late the second is read. A reference shot takes with it the shots that it vouched for. What
fits goes by the timing and instruments that the shot was judged under, whatever the plan says now.

A picture is a *stray* if it fits no place of any logged trigger, after waiting `dark_ms` plus
`wait_ms` for one. It may be from a shot whose line was lost, whose other pictures could fill a gap
next door. So a counted shot or reference is doubtful if a stray and one of its pictures are as far
apart as any two of `atoms_ms`, `probe_ms` and `dark_ms`, give or take twice `tolerance_ms`. Its note
is "a stray picture is too close", and it's otherwise treated as for a second picture. `run` doesn't
finish while such a picture is still waiting.

The first reference that passes fixes the folder's picture width and height for good. A later shot
or reference of another size is doubtful and has no count, with the note "its pictures aren't the
first reference's size". Pictures that give no count anyway keep their own note. To change the
camera's binning, use a new folder. In an earlier release's folder, the first reference that this
release passes fixes the size, and the shots before it aren't checked.

## The plan
demo/plan.json is an example.

| Field | Meaning |
|-|-|
| `settings` | Each has a `name` and a `target`, which is how many accepted shots it needs |
| `reference.interval` | The most shots between two reference shots |
| `reference.min_atoms`, `max_atoms` | The counts at which a reference shot passes |
| `timing.atoms_ms`, `probe_ms`, `dark_ms` | When each picture is taken, after the trigger. Readings are due at the trigger |
| `timing.tolerance_ms` | How far off a picture's or a reading's time may be |
| `timing.wait_ms` | How long to wait for the rest of a shot after its dark picture is due. The default is 5000 |
| `imaging.atoms_per_pixel` | A pixel's area over the cross section. The count is this times the sum of the pixels' shares |
| `imaging.region` | The `left`, `top`, `width` and `height` to count in. The default is the whole picture |
| `imaging.light_region` | Optional. A part of the picture with no atoms, written like `region`. It needs a `region`, and may share no pixel with it |
| `imaging.saturation_intensity` | Optional. The light that saturates the atoms, in pixel values. It's above 0 |
| `imaging.max_light_change` | Optional. How far the light ratio may be from 1, as a whole percentage. It needs a `light_region` |
| `imaging.max_bad_pixels` | How many saturated, unlit or opaque pixels may be left out of a count, in both regions together. The default is 0 |
| `instruments` | Each has a `name`, and may have a `min` and a `max` for its readings |
| `list_size` | The most requests on the list at once. The default is 4 |

Once an accepted or pending shot has a count, `atoms_per_pixel`, `region`, `light_region` and
`saturation_intensity` are fixed. If one is changed, added or dropped, `run` changes nothing, says
what it was and exits with 1. Put it back to carry on, or use a new folder. Every earlier release's
counts were made without the last two. The other commands work meanwhile.
`max_bad_pixels` and `max_light_change` may always change, and `run` only holds new shots to them.

## How atoms are counted
The probe light isn't quite the same in the atoms picture as in the probe picture. A shot's *light
ratio* says how it differs: it's the sum of (atoms − dark) over the good pixels of `light_region`,
divided by their sum of (probe − dark). Without a light region, it's 1.

For each good pixel of `region`, L is the ratio times (probe − dark), and S is atoms − dark. The
pixel's share is ln(L / S), plus (L − S) / `saturation_intensity` if that's given. The count is the
sum of the shares times `atoms_per_pixel`, rounded to a whole number.

A pixel is good or bad as the camera gave it, before any correction. A shot is doubtful unless each
region fits the pictures and has a good pixel.

A shot or reference whose ratio is more than `max_light_change` percent from 1 is doubtful, with the
note "the probe light changed too much", ahead of any reading's note. Exactly on the limit passes.
The shot still shows its count, ratio and readings.

When the plan has a `light_region`, `results` has a column `light` after `note`, with the ratio to
four decimals. It's empty if the shot has no count, or was counted without a light region.

## Recounting
To correct a measurement that has been made, change `imaging` in its plan and run `shots recount LAB`.
That counts every accepted shot and passed reference again, on every core, even with imaging that
`run` would refuse. It uses the very pictures that each shot had, whatever the timing or the camera's
log says now. The reference bounds aren't applied again.

    setting    shots  recounted   atoms  error
    a              5          3  2079.0    0.0
    reference      2          2   533.5   39.5

`shots` is how many were accepted or passed, and `recounted` is how many of those are in the average.
A shot is left out if a picture is missing, if its pictures would now make it doubtful, or if it was
judged by a release too old to have saved which they were. Standard error then gives its number and
the reason, and the exit code is still 0.

A recount changes no file, so `status` and `results` go on showing the first counts. It may run
beside the worker, which keeps to the plan that it started with. Put the imaging back before the
next `run`.

## Keeping a shot that a wild reading spoiled
If you know that an instrument was at fault, stop the worker and run `shots keep LAB NUMBER`. That
overrules the readings of a setting's shot that's doubtful only because one or more were out of
range. It goes by the journal, and reads no logs or pictures.

The shot becomes accepted with the count it had, and joins its setting's average. In `results` its
note is "kept by hand", and it has its `before`, `after`, light ratio and readings. `keep` prints
what `status` now would, and exits with 0. It does the same for a shot that's already accepted, and
changes nothing.

From then on it's like any accepted shot, for `run` and `recount` too. No crash or restart undoes it,
and nor does any command. But an overlap, a second picture or reading, a stray or a spoiled reference
still takes it back. No earlier release can read the journal afterwards.

When it refuses, `keep` gives the shot and the reason on standard error, changes nothing and exits
with 1.

| It refuses | What to do |
|-|-|
| A reference, or a shot that hasn't been run or is pending | |
| A shot that was spoiled in any other way, as by its pictures or its light. Its note is the reason | |
| A shot whose references before and after haven't both passed | If the second is still to come, run the worker until it has passed |
| A shot that's too close to a picture that was still waiting for its trigger | Run the worker until that's settled |
| A shot in an earlier release's folder, while a pending reference may yet fix the size | Run the worker until that reference is decided |
| A shot whose setting already has its target of accepted, pending and requested shots | Raise that `target` by one in the plan. **This is common,** since the worker soon asks for a replacement, and `keep` never takes its place |
| A shot that was counted with another `atoms_per_pixel`, `region`, `light_region` or `saturation_intensity` than the latest `run` used | If no accepted or pending shot has a count, put the old back and start the worker once |
| A shot from a release too old to have saved its timing and imaging. One that's already kept stays kept | |

Beside a running worker, it fails as a second `run` does. A NUMBER that isn't a whole number, 0 or
more, exits with 2.

## Limits, and what to do about them
- **An unlogged trigger that leaves no stray goes unnoticed.** If its only picture to be logged fills
  a gap in another shot, or all of them fit places of logged triggers, that shot can be accepted
  with a wrong count. Have the sequencer log every trigger.
- **Setting the clock back can cost accepted shots.** New triggers and pictures then fall among the
  old ones, and the shots that they touch are run again. Set the clock between measurements, or go on
  in a new folder once it has been set back.
- **Raising `dark_ms` can take shots back.** Whether two triggers overlap goes by the timing in use
  when the second is read. So the next trigger can spoil an accepted shot that's within the new
  `dark_ms` plus twice `tolerance_ms` of it, and a reference takes its shots with it. Pause for
  longer than that before the first shot under the new timing.
- **If the sequencer's line for the last request is lost, both sides wait.** That request stays in
  out/requests.txt though it has been run. Add `skip NUMBER` to in/sequencer.log, with its number.
- **A reference has no age limit.** After a pause of days, the last one still vouches for the next
  shots. If you don't trust it, log `skip NUMBER` for the next reference on the list before that's
  run. The shots on both sides of it are then run again, after a new one has passed.
- **A second run of a reference isn't looked at, nor is a skip after its trigger.** To throw out any
  shot that has been run, add a time to in/camera.log that's 1 ms from one of its pictures', and still
  within the tolerance. The shot becomes doubtful, and a reference takes its shots with it.
- **Some losses of the journal's end go unnoticed.** If it's missing, or lacks a request that was
  ever on the list, `run` and `keep` say that its end is lost, change nothing and exit with 1.
  `status`, `results` and `recount` say so too, show what's left and exit with 0. Restore the latest
  journal, or keep what `results` shows and go on in a new folder. But nothing is said if:
  - All of out/ is restored from a backup, or removed. The worker then uses numbers again, and waits
    for a sequencer that's past them.
  - The list is empty, and out/last_request.txt is lost as well. A folder that an earlier release
    finished has no such file until its next `run`.
  - Only what followed the last request is lost. The next `run` works that out again from the logs,
    apart from which shots were kept. Until then, the other commands show fewer shots.
- **After a disk error in writing the journal, copy it before the next `run`.** If the disk refused
  both to save a line and to remove it, a later power cut can lose that line and those just after
  it. Put the copy in the journal's place. `keep` does so itself, and needs the room for that.
- **A link from inside in/ to another disk is denied,** and the worker stops. Keep all of in/ on one
  disk. in/ itself may be a link.

## What's proved
A shot is *sound* if nothing is wrong with the shot itself, whatever its references show.

- **Which shots count.** A shot is accepted only if it's sound or was kept, and the nearest
  reference shots before and after it both passed. Every such shot is accepted, once all the shots
  up to that second reference have come in.
- **Which are sound.** A shot is judged sound exactly when it has a count, it has no second picture
  or reading, no known stray is too close, its size isn't ruled out, and its light ratio and
  readings are in range. A reference's count also has to be within the plan's bounds. The ratio
  isn't rounded for this. The worker has no other way to make a shot sound.
- **Which can be kept.** A setting's shot can be kept exactly when it has a count, its note blames a
  reading, both its references passed, its setting has room, its release saved its timing and
  imaging, that imaging is the latest run's, and no check of its size or of a possible stray is
  still open. It's then accepted with the same count, ratio and readings. The worker blames a
  reading exactly when one is out of range and the light is within `max_light_change`, if that's
  given. It never keeps a shot itself. Finding those open checks is only tested.
- **Whose pictures.** A shot is only given pictures and readings that were taken when its own were
  due. Under one timing, two shots can only be due the same picture if their triggers overlap. Once
  the worker has read two triggers that overlap by its timing, however late, neither shot has a
  count. A trigger spoils no sound shot that it doesn't overlap, apart from those that a spoiled
  reference vouched for. This doesn't cover a trigger that was never logged, or two that were fired
  under different timings.
- **Second pictures and readings.** Once the worker has read two different lines that fit one place
  in a shot, however late, that shot has no count. What fits goes by the timing and instruments that
  the shot was judged under. An exact repeat spoils no shot. That the worker still reads an
  instrument that has left the plan is only tested.
- **Strays.** Once the worker has recorded a stray, no shot that it's too close to has a count,
  whichever came first. A line or a stray spoils no other judged shot than these two rules say,
  apart from those that a spoiled reference vouched for. Any two pictures from different places of
  an unlogged trigger are close enough to give it away. Telling which pictures are strays, their
  wait, and that `run` waits for them are only tested.
- **Like pictures.** A count is only made from three pictures of the same size and bit depth. Once
  the folder's size is fixed, it never changes, and the worker leaves no later shot with a count
  that's recorded as of another size. Fixing it spoils no other shot, apart from those that a spoiled
  reference vouched for. That the worker fixes it as soon as it can is only tested.
- **No needless gaps.** A shot that overlaps no other is matched if it has exactly one of each
  picture and reading. Holding those until the shot is whole, and how long it waits, are only
  tested.
- **Targets.** For each setting, accepted, pending and requested shots never add up to more than the
  plan's target, and those three figures are true counts of the shots.
- **Averages.** A setting's mean is the exact total of its accepted shots' counts, divided by their
  number. The standard error is only tested.
- **One scale.** All the accepted and pending counts are recorded as made with the same
  `atoms_per_pixel`, `region`, `light_region` and `saturation_intensity`, which in a running worker
  are the plan's. A change of those is refused exactly when there's such a count.
- **Recounts.** A recount takes every accepted shot and passed reference once, and no other shot. It
  changes no file. Looking up a shot's pictures gives the ones that it was counted from, provided
  that the journal recorded them, which is only tested. Pictures are known by name, so a file that
  has been overwritten goes unnoticed.
- **Requests.** Each request for a setting has a reference at most `reference.interval` places
  before it, by the plan at the time. Within one journal, a request's number never comes to mean
  another setting. Until every target is reached, the worker always leaves some shot on the list or
  being worked on. That spoiled shots are replaced until the targets are reached is only tested, and
  needs the sequencer's lines to arrive.
- **The sequencer's lines.** A new trigger for a request on the list is recorded as that shot's, and
  a new skip takes its request off the list. Reading either again changes nothing. Telling an old
  skip from a new one by its place in the log is only tested.
- **Saving.** The worker adds its waiting entries to the journal, and syncs it, before it publishes
  the request list or prints the averages. `run` and `keep` only take a journal that has the highest
  request that they found on record. Writing and reading that record are only tested.

These gaps apply to all of those rules:
- **Input and output are only tested.** That covers reading the logs and pictures, working out
  counts and light ratios, handing the right shot, pictures, readings and plan from one step to the
  next, and all that's printed.
- **Surviving a crash is only tested,** for a kept shot too. It's also only tested that every
  decision reaches the journal, and that a refusal changes no file.
- **An earlier release's verdicts and counts are taken on trust.** Overlaps that it missed aren't
  covered. If it was too old to save its timing and imaging, no second line or stray takes its shots
  back, even ones that were kept before. Its `atoms_per_pixel` and `region` are then assumed to be
  those of the first `run` that saved any, so changing them before that run can mix two scales. It
  is proved that no count corrected for light or saturation joins such a count in an average. No
  earlier release saved its pictures' size, so its counts aren't held to one.

## What's checked or only tested
Every command checks the plan's ranges, the journal's checksums, and that each entry of the journal
can follow those before it. Each also checks that the journal has every request that was ever on the
list. The checksums catch accidents, and not forgery.

Reading the logs and pictures, the atom counts, the worker's loop that passes each line and shot on,
what's printed, and recovery are only tested. src/imaging.tests scales the light of generated
pictures, and wants the same count but for rounding.
src/main.tests runs the whole program against a model of which shots should count, with lost
and binned pictures, second pictures and readings, late triggers, early skips, drift, changes of
plan, kills, power cuts and disk faults, and wants a recount to give the same averages afterwards.
It also checks strays, sizes, lost journal ends, the corrected counts, recounts and `keep` against
models, and tries `keep` with kills, power cuts, disk faults and a second `keep` beside it.
src/journal.tests damages each byte before a journal's last line in turn.
test/run.sh runs the built program on 30,000 shots, and on pictures of a million pixels. It
recounts both, and keeps the shots that had a wild reading.
test/backlog.sh has it catch up on 30,000 at once, and then gives each a second reading.
test/stuck_clock.sh starts it on 200,000 readings and triggers that all have one time. It hasn't met
a real apparatus.
