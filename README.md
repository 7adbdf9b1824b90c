# shots

`shots` keeps the results of a repeating ultracold atom experiment, and tells the apparatus what to
run next.

The experiment repeats every few seconds. Each repetition is called a *shot*, and gives three
pictures and a reading from each instrument. `shots` matches these by their times, counts the atoms
in the pictures, and averages the counts for each *setting* that you're testing. Every few shots, it
asks for a *reference* shot, which shows whether the apparatus has drifted. A shot only counts once
the references before and after it have both passed. A shot that's spoiled is asked for again, until
every setting has as many as you want.

## Try it
demo/lab.py plays the apparatus. Run these from the top of the project. After the build, they take
about five seconds.

    stet build -o tmp/shots
    rm -rf tmp/lab && mkdir tmp/lab && cp demo/plan.json tmp/lab
    python3 demo/lab.py tmp/lab --mishaps 0 > tmp/truth.txt &
    tmp/shots run tmp/lab

`run` prints a table after each reference shot, and this is the last one. `atoms` is the mean of the
accepted shots, and `error` is its standard error.

    setting     target  accepted  pending  requested  needs    atoms  error
    hold=10ms       12        12        0          0      0  93467.5  380.7
    hold=50ms       12        12        0          0      0  71703.1  189.7
    hold=200ms       8         8        0          0      0  26260.4  103.6
    Every setting has reached its target.

`tmp/shots results tmp/lab` then lists every shot, and begins like this.

    shot,setting,time,status,atoms,before,after,note,light,reading:laser,reading:field
    0,reference,1800000000000,passed,100975,,,,0.9847,10.058,1.4861
    1,hold=10ms,1800000003000,accepted,95301,0,7,,1.0043,10.044,1.5034

To see shots being spoiled and replaced, do it again without `--mishaps 0`. The figures then differ
from one run to the next.

## Running a measurement
1. Make a new folder for the measurement, and write its plan.json. The commands call that folder
   LAB.
2. Start `shots run LAB`, which is called the *worker*. It lists the shots that it wants in
   out/requests.txt.
3. Have the sequencer run the shots on that list. It, the camera and the other instruments each add
   lines to their own log under in/.
4. Wait for the worker to exit, which it does once every setting has reached its target. Meanwhile
   it says on standard error why any shot was spoiled. You can stop it or kill it at any time, and
   the next `run` carries on.
5. Take the averages from `shots status LAB`, and every shot from `shots results LAB`.

| Command | What it does |
|-|-|
| `shots run LAB` | Works until every setting has reached its target |
| `shots status LAB` | Shows the running averages, and which settings still need data |
| `shots results LAB` | Prints every shot as CSV |
| `shots recount LAB` | Works the averages out again, from the pictures and the plan's present imaging |
| `shots keep LAB NUMBER` | Accepts a shot that only a wild reading spoiled |

Only one `run` or `keep` may use a folder at a time, but the other three may run beside it. The exit
code is 0 when a command is done, 2 for a wrong command line or plan, and 1 for any other failure,
such as a plan that doesn't fit the shots so far.

## The lab's folder
A TIME is whole milliseconds on a clock that all the instruments share. Each log is only added to,
and a line counts once it has its newline. `shots` never changes or removes anything under in/.

| File | Who writes it | What's in it |
|-|-|-|
| plan.json | you | See below |
| out/requests.txt | the worker | `NUMBER SETTING` for each shot that's wanted. SETTING may be `reference` |
| in/sequencer.log | the sequencer | `TIME NUMBER` for each trigger, or `skip NUMBER` |
| in/pictures/TIME.pgm | the camera | A binary PGM picture of 8 or 16 bits, whose maximum is the camera's saturation level |
| in/camera.log | the camera | `TIME`, once that picture's file is complete |
| in/readings/NAME.log | each instrument | `TIME VALUE`, once for each shot |
| out/journal.jsonl | the worker, and `keep` | All that has been read and decided, with checksums. Don't edit it |
| out/last_request.txt | the worker | The highest number that has ever been on the request list |

The sequencer runs the first request whose number is above the last one that it reported. It logs a
shot that nobody requested, such as a warm-up, as number -1. It should log every trigger before that
shot's pictures are logged. A line that's logged after the worker has exited is read by the next
`run`.

A shot's three pictures show the atoms, the probe light alone, and the dark background. The camera
doesn't say which is which. Each has its *place*, which is how long after the trigger it's due, and
a reading's place is at the trigger. So with the demo's plan, the trigger `1000 0` is given the
pictures at 1100, 1300 and 1500, and the readings at 1000, each give or take 20.

## The plan
The plan says which settings to test, and how to judge a shot. demo/plan.json is an example.

| Field | Meaning |
|-|-|
| `settings` | Each has a `name` and a `target`, which is how many accepted shots it needs |
| `reference.interval` | The most shots between two reference shots |
| `reference.min_atoms`, `max_atoms` | The counts at which a reference shot passes |
| `timing.atoms_ms`, `probe_ms`, `dark_ms` | When each picture is taken, after the trigger. Readings are due at the trigger |
| `timing.tolerance_ms` | How far off a picture's or a reading's time may be |
| `timing.wait_ms` | How long to wait for the rest of a shot after its dark picture is due. The default is 5000 |
| `imaging.atoms_per_pixel` | A pixel's area over the cross section. The count is this times the sum of the pixels' shares |
| `imaging.region` | The `left`, `top`, `width` and `height` to count in. The default is the whole picture |
| `imaging.light_region` | Optional. A part of the picture with no atoms, written like `region`. It needs a `region`, and may share no pixel with it |
| `imaging.saturation_intensity` | Optional. The light that saturates the atoms, in pixel values. It's above 0 |
| `imaging.max_light_change` | Optional. How far the light ratio may be from 1, as a whole percentage. It needs a `light_region` |
| `imaging.max_bad_pixels` | How many saturated, unlit or opaque pixels may be left out of a count, in both regions together. The default is 0 |
| `instruments` | Each has a `name`, and may have a `min` and a `max` for its readings |
| `list_size` | The most requests on the list at once. The default is 4 |

You may change the plan between runs, as to raise a target. But once an accepted or pending shot has
a count, `atoms_per_pixel`, `region`, `light_region` and `saturation_intensity` are fixed. If one is
changed, added or dropped, `run` changes nothing, says what it was and exits with 1. Put it back to
carry on, or use a new folder. The other commands work meanwhile. `max_bad_pixels` and
`max_light_change` may always change, and `run` only holds new shots to them.

## Which shots count
`results` gives each shot one of these statuses. Only the accepted shots are in an average.

| Status | What it means |
|-|-|
| requested | It's on the request list |
| pending | It has been run, and waits for its pictures, its readings or the next reference |
| accepted | Nothing was wrong with it, and the references in `before` and `after` both passed |
| passed | It's a reference with nothing wrong, whose count is within the plan's bounds |
| drifted | It's a reference whose count is outside those bounds |
| skipped | The sequencer didn't run it |
| incomplete | A picture, its file or a reading is missing |
| doubtful | It can't be trusted, for the reason in its `note` |
| unconfirmed | The reference before or after it didn't pass, for whatever reason |

A shot or a reference is doubtful for any of these reasons.
- **A reading is wild,** which means that it's outside its instrument's `min` and `max`.
- **Its pictures give no count.** One is damaged, they differ in size or bit depth, a region doesn't
  fit them, or too many pixels are bad.
- **The probe light changed too much,** as the next section explains.
- **Its pictures aren't the first reference's size.** The first reference that passes fixes the
  folder's picture width and height for good. To change the camera's binning, use a new folder.
- **Another trigger overlaps it.** Two triggers overlap if they're no further apart than `dark_ms`
  plus twice `tolerance_ms`, and both shots are then spoiled.
- **Two different pictures or readings fit one of its places.** What fits goes by the timing and
  instruments that the shot was judged under, whatever the plan says now.
- **A stray picture is too close.** A picture is a *stray* if it fits no place of any logged
  trigger, after waiting `dark_ms` plus `wait_ms` for one. It may be from a shot whose line was
  lost, whose other pictures could fill a gap next door. It's too close if it and one of the shot's
  pictures are as far apart as any two of `atoms_ms`, `probe_ms` and `dark_ms`, give or take twice
  `tolerance_ms`. `run` doesn't finish while such a picture is still waiting.

The last four leave a shot with no count, however late they come to light. So even an accepted shot
can be taken back and run again, and a reference takes with it the shots that it vouched for.

## How atoms are counted
The probe light isn't quite the same in the atoms picture as in the probe picture. A shot's *light
ratio* says how it differs: it's the sum of (atoms − dark) over the good pixels of `light_region`,
divided by their sum of (probe − dark). Without a light region, it's 1.

For each good pixel of `region`, L is the ratio times (probe − dark), and S is atoms − dark. The
pixel's share is ln(L / S), plus (L − S) / `saturation_intensity` if that's given. The count is the
sum of the shares times `atoms_per_pixel`, rounded to a whole number.

A pixel is bad if it's saturated, unlit or opaque as the camera gave it, before any correction. A
shot is doubtful unless each region fits the pictures and has a good pixel.

A shot or reference whose ratio is more than `max_light_change` percent from 1 is doubtful, with the
note "the probe light changed too much", ahead of any reading's note. Exactly on the limit passes.
The shot still shows its count, ratio and readings.

When the plan has a `light_region`, `results` has a column `light` after `note`, with the ratio to
four decimals. It's empty if the shot has no count, or was counted without a light region.

## Recounting
To correct a measurement that has been made, change `imaging` in its plan and run
`shots recount LAB`. That counts every accepted shot and passed reference again, on every core, even
with imaging that `run` would refuse. It uses the very pictures that each shot had, whatever the
timing or the camera's log says now. The reference bounds aren't applied again.

The demo's light flickers. To see what that would have done to the example at the top, take
`light_region` and `max_light_change` out of tmp/lab/plan.json, and run `tmp/shots recount tmp/lab`.

    setting     shots  recounted     atoms   error
    hold=10ms      12         12   96917.9  3712.2
    hold=50ms      12         12   69271.8  3996.9
    hold=200ms      8          8   17189.1  4283.7
    reference       7          7  112363.6  5785.1

`shots` is how many were accepted or passed, and `recounted` is how many of those are in the
average. A shot is left out if a picture is missing, or if its pictures would now make it doubtful.
Standard error then gives its number and the reason, and the exit code is still 0.

A recount changes no file, so `status` and `results` go on showing the first counts. A worker that's
running keeps to the plan that it started with. Put the imaging back before the next `run`.

## Keeping a shot that a wild reading spoiled
If you know that an instrument was at fault, stop the worker and run `shots keep LAB NUMBER`. That
overrules the readings of a setting's shot that's doubtful only because one or more were out of
range. It goes by the journal, and not by the logs, the pictures or the plan's present imaging and
limits.

The shot becomes accepted with the count it had, and joins its setting's average. In `results` its
note is "kept by hand", and it has its `before`, `after`, light ratio and readings. `keep` prints
what `status` now would, and exits with 0. It does the same for a shot that's already accepted, and
changes nothing.

From then on it's like any accepted shot, for `run` and `recount` too. No crash or restart undoes
it, and nor does any command. But an overlap, a second picture or reading, a stray or a spoiled
reference still takes it back.

When it refuses, `keep` gives the shot and the reason on standard error, changes nothing and exits
with 1. Beside a running worker, it fails as a second `run` does. A NUMBER that isn't a whole
number, 0 or more, exits with 2.

| It refuses | What to do |
|-|-|
| A reference, or a shot that hasn't been run or is pending | |
| A shot that was spoiled in any other way, as by its pictures or its light. Its note is the reason | |
| A shot whose references before and after haven't both passed | If the second is still to come, run the worker until it has passed |
| A shot that was counted with another `atoms_per_pixel`, `region`, `light_region` or `saturation_intensity` than the latest `run` used | If no accepted or pending shot has a count, put the old back and start the worker once |
| A shot whose setting already has its target of accepted, pending and requested shots | Raise that `target` by one in the plan. **This is common,** since the worker soon asks for a replacement, and `keep` never takes its place |
| A shot that's too close to a picture that was still waiting for its trigger | Run the worker until that's settled |

## Limits, and what to do about them
### Setting up the lab
- **A link that leads out of in/ is denied, even on the same disk.** So is one from in/pictures or
  in/readings to elsewhere in in/. The worker then stops and says so. Keep each file in its own
  folder. in/ itself may be a link.
- **A picture's file name has no leading zeros, even if the camera's line does.** The line `0003100`
  stands for in/pictures/3100.pgm.
- **A 12-bit camera has to give 4095 as its maximum.** A pixel is only known to be saturated if it
  has its picture's PGM maximum.
- **A fourth frame in every shot spoils them all, if it's spaced like the others,** since it's a
  stray. If the camera takes one, as to clear itself, leave it out of the camera's log.

### Triggers and clocks
- **A trigger that's logged after its pictures is only matched for `dark_ms` plus `wait_ms`.**
  That's how long a picture or a reading waits for its trigger. After that it's reported, and that
  run gives it to no shot. Have the sequencer log each trigger at once, or raise `wait_ms`.
- **An unlogged trigger that leaves no stray goes unnoticed.** If its only picture to be logged
  fills a gap in another shot, or all of them fit places of logged triggers, that shot can be
  accepted with a wrong count. Have the sequencer log every trigger.
- **If the sequencer's line for the last request is lost, both sides wait.** It may be garbled, be
  rotated away unread, or look just like a skip that was ignored before. That request stays in
  out/requests.txt though it has been run. Add `skip NUMBER` to in/sequencer.log, with its number.
- **Setting the clock back can cost accepted shots.** New triggers and pictures then fall among the
  old ones, and the shots that they touch are run again. Set the clock between measurements, or go
  on in a new folder once it has been set back.
- **Raising `dark_ms` can take shots back.** Whether two triggers overlap goes by the timing in use
  when the second is read. So the next trigger can spoil an accepted shot that's within the new
  `dark_ms` plus twice `tolerance_ms` of it, and a reference takes its shots with it. Pause for
  longer than that before the first shot under the new timing.

### Overruling a shot
- **Correcting a wild reading in its log makes a second reading.** Once `run` has read that, the
  shot has no count and can't be kept. Leave the log alone, and use `keep`.
- **A reference has no age limit.** After a pause of days, the last one still vouches for the next
  shots. If you don't trust it, log `skip NUMBER` for the next reference on the list before that's
  run. The shots on both sides of it are then run again, after a new one has passed.
- **A second run of a reference isn't looked at, nor is a skip after its trigger.** To throw out any
  shot that has been run, add a time to in/camera.log that's 1 ms from one of its pictures', and
  still within the tolerance. The shot becomes doubtful, and a reference takes its shots with it.

### The journal
- **The logs can't rebuild a damaged journal, so back it up.** Damage anywhere before its last line
  stops every command.
- **Some losses of the journal's end go unnoticed.** If it's missing, or lacks a request that was
  ever on the list, `run` and `keep` say that its end is lost, change nothing and exit with 1.
  `status`, `results` and `recount` say so too, show what's left and exit with 0. Restore the latest
  journal, or keep what `results` shows and go on in a new folder. But nothing is said if:
  - All of out/ is restored from a backup, or removed. The worker then uses numbers again, and waits
    for a sequencer that's past them.
  - The list is empty, and out/last_request.txt is lost as well.
  - Only what followed the last request is lost. The next `run` works that out again from the logs,
    apart from which shots were kept. Until then, the other commands show fewer shots.
- **After a disk error in writing the journal, copy it before the next `run`.** If the disk refused
  both to save a line and to remove it, a later power cut can lose that line and those just after
  it. Put the copy in the journal's place. `keep` does so itself, and needs the room for that.

## Folders from earlier releases
You can skip this section if your folders were all made by this release. Every earlier release's
journal still opens, and its verdicts and counts are taken on trust. What else holds depends on what
that release saved.

- **If it didn't save each shot's timing and imaging,** those shots are treated differently.
  - No second picture, second reading or stray takes them back, even ones that were kept.
  - `recount` leaves them out, since the journal doesn't say which pictures they had. Reading the
    camera's log again doesn't change that.
  - `keep` refuses them. It says that their release is too old if nothing else stands in the way, or
    only a lack of room. One that's already kept stays kept, and `keep` exits with 0 for it.
  - Their `atoms_per_pixel` and `region` are taken to be those of the first `run` that saves its
    imaging, even if that run has nothing else to do. Changing them before that run can mix two
    scales.
- **If it didn't correct for the light,** its counts were made without `light_region` and
  `saturation_intensity`. `run` refuses either while such a count is accepted or pending. It's
  proved that no corrected count joins one of those in an average.
- **If it didn't save the pictures' size,** the first reference that passes under this release fixes
  the size. The shots before that, and any that the earlier release judged, aren't held to it.
  `keep` refuses a shot while a pending reference may yet fix its size, so run the worker until that
  reference is decided.
- **If it didn't look for strays,** the pictures that it read wait for their triggers in the next
  `run`, and may then turn out to be strays.
- **If it missed an overlap,** a shot that it accepted stays accepted. The proofs don't cover that.
- **If its journal has no checksums,** damage that still makes sense is only noticed once the worker
  has added a line.
- **If it didn't write out/last_request.txt,** a folder that it finished has none until the next
  `run`. Until then, a loss of the journal's end goes unnoticed, unless the whole journal is
  missing.

Don't go back to an earlier release. It can't read a journal that has something which it never saved
itself, such as a shot's timing and imaging, a correction for the light, a kept shot, the size or a
stray.

## What's proved
Stet's prover checks these rules for every input. A shot is *sound* if nothing is wrong with the
shot itself, whatever its references show.

- **Which shots count.** A shot is accepted only if it's sound or was kept, and the nearest
  reference shots before and after it both passed. Every such shot is accepted, once all the shots
  up to that second reference have come in.
- **Which are sound.** A shot is judged sound exactly when it has a count, it has no second picture
  or reading, no known stray is too close, its size isn't ruled out, and its light ratio and
  readings are in range. A reference's count also has to be within the plan's bounds. The ratio
  isn't rounded for this. The worker has no other way to make a shot sound.
- **Which can be kept.** A setting's shot can be kept exactly when it has a count, its note blames a
  reading, both its references passed, its setting has room, the journal has its timing and
  imaging, that imaging is the latest run's, and no check of its size or of a possible stray is
  still open. It's then accepted with the same count, ratio and readings. The worker blames a
  reading exactly when one is out of range and the light is within `max_light_change`, if that's
  given. It never keeps a shot itself. Finding those open checks is only tested.
- **Whose pictures.** A shot is only given pictures and readings that were taken when its own were
  due. Under one timing, two shots can only be due the same picture if their triggers overlap. Once
  the worker has read two triggers that overlap by its timing, however late, neither shot has a
  count. A trigger spoils no sound shot that it doesn't overlap, apart from those that a spoiled
  reference vouched for. This doesn't cover a trigger that was never logged, or two that were fired
  under different timings.
- **Second pictures and readings.** Once the worker has read two different lines that fit one place
  in a shot, however late, that shot has no count. What fits goes by the timing and instruments that
  the shot was judged under. An exact repeat spoils no shot. That the worker still reads an
  instrument that has left the plan is only tested.
- **Strays.** Once the worker has recorded a stray, no shot that it's too close to has a count,
  whichever came first. A line or a stray spoils no other judged shot than these two rules say,
  apart from those that a spoiled reference vouched for. Any two pictures from different places of
  an unlogged trigger are close enough to give it away. Telling which pictures are strays, their
  wait, and that `run` waits for them are only tested.
- **Like pictures.** A count is only made from three pictures of the same size and bit depth. Once
  the folder's size is fixed, it never changes, and the worker leaves no later shot with a count
  that's recorded as of another size. Fixing it spoils no other shot, apart from those that a
  spoiled reference vouched for. That the worker fixes it as soon as it can is only tested.
- **No needless gaps.** A shot that overlaps no other is matched if it has exactly one of each
  picture and reading. Holding those until the shot is whole, and how long it waits, are only
  tested.
- **Targets.** For each setting, accepted, pending and requested shots never add up to more than the
  plan's target, and those three figures are true counts of the shots.
- **Averages.** A setting's mean is the exact total of its accepted shots' counts, divided by their
  number. The standard error is only tested.
- **One scale.** All the accepted and pending counts are recorded as made with the same
  `atoms_per_pixel`, `region`, `light_region` and `saturation_intensity`, which in a running worker
  are the plan's. A change of those is refused exactly when there's such a count.
- **Recounts.** A recount takes every accepted shot and passed reference once, and no other shot. It
  changes no file. Looking up a shot's pictures gives the ones that it was counted from, provided
  that the journal recorded them, which is only tested. Pictures are known by name, so a file that
  has been overwritten goes unnoticed.
- **Requests.** Each request for a setting has a reference at most `reference.interval` places
  before it, by the plan at the time. Within one journal, a request's number never comes to mean
  another setting. Until every target is reached, the worker always leaves some shot on the list or
  being worked on. That spoiled shots are replaced until the targets are reached is only tested, and
  needs the sequencer's lines to arrive.
- **The sequencer's lines.** A new trigger for a request on the list is recorded as that shot's, and
  a new skip takes its request off the list. Reading either again changes nothing. Telling an old
  skip from a new one by its place in the log is only tested.
- **Saving.** The worker adds its waiting entries to the journal, and syncs it, before it publishes
  the request list or prints the averages. `run` and `keep` only take a journal that has the highest
  request that they found on record. Writing and reading that record are only tested.

These gaps apply to all of those rules:
- **Input and output are only tested.** That covers reading the logs and pictures, working out
  counts and light ratios, handing the right shot, pictures, readings and plan from one step to the
  next, and all that's printed.
- **Surviving a crash is only tested,** for a kept shot too. It's also only tested that every
  decision reaches the journal, and that a refusal changes no file.
- **What's already in a journal is taken on trust.** The section above says what that means for an
  earlier release's folder.

## What's checked or only tested
Every command checks the plan's ranges, the journal's checksums, and that each entry of the journal
can follow those before it. Each also checks that the journal has every request that was ever on the
list. The checksums catch accidents, and not forgery.

Reading the logs and pictures, the atom counts, the worker's loop that passes each line and shot on,
what's printed, and recovery are only tested. The program hasn't met a real apparatus.

- The tests in src/end_to_end/ run the whole program on a simulated machine, with a file for each
  topic. They compare it with models of which shots should count, and of strays, sizes, corrected
  counts, recounts, lost journal ends and `keep`. They try lost and binned pictures, second pictures
  and readings, late triggers, early skips, drift, changes of plan, kills, power cuts, disk faults
  and two `keep`s at once.
- src/imaging.tests scales the light of generated pictures, and wants the same count but for
  rounding.
- src/journal.tests damages each byte before a journal's last line in turn.
- test/run.sh runs the built program on 30,000 shots, and on pictures of a million pixels. It
  recounts both, and keeps the shots that had a wild reading.
- test/backlog.sh has it catch up on 30,000 shots at once, and then gives each a second reading.
- test/stuck_clock.sh starts it on 200,000 readings and triggers that all have one time.

## Finding your way in the code
The worker (src/worker.stet) reads the logs and passes each line to the keeper (src/keeper.stet).
The keeper has the assembler (src/assembler.stet) gather each shot's lines, and turns what happens
into entries (src/entries.stet). Those are applied to the logbook (src/logbook.stet), which has all
that's known about the measurement, and are saved in the journal (src/journal.stet). Every command
begins by rebuilding the logbook from the journal. NOTES.md has the rules that must always hold.

After a change, run `stet prove --thorough` and then `stet test --thorough --scripts`.
