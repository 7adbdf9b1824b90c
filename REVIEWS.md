# Reviews

## 2027-01-08, of 07f13c5
I found two small bugs, and none in how this release matches, counts or keeps the shots that it
judged itself.

### What I tried
All of it was on the built program.
- 150 random measurements against a model of my own, with every kind of spoiled shot, late second
  lines and triggers on the edge of each rule, replaced logs, kills, changes of plan and two keeps at
  once. Every accepted shot, count, mean, error and recount agreed.
- Extreme readings, odd NUMBERs, plans, PGM files and folder names, links, signals, a paused worker
  and one core. A journal that's replaced in use stops the worker, and nothing is lost.
- `keep` on journals written by three earlier releases: 7fb0b88, 00c1839 and bd9394e.
- Backlogs of 60,000 shots with the least and the largest `interval`, 10,000 settings, and 204,000
  shots. The slowest step took 29 s, to fill a request list of 204,000.

### Bugs
**1. An old release's shot stays kept though it has a second picture.**
- Input: with the release at 00c1839, run shots 0 to 3, where 0 and 3 are references that pass and
  shot 1 has a wild reading. Stop the worker, and log a second atoms picture for shot 1, 1 ms after
  its first. With this release, and room in the setting, give `shots keep LAB 1` and then `shots run LAB`.
- Right answer: shot 1 doesn't count once `run` has read that line. Rule 12 says that a shot whose
  pictures are in doubt is never kept. README.md says that `keep` takes an earlier release's shots,
  and that "a second picture or reading … still takes it back". With `run` before `keep`, the program
  itself refuses: "its pictures are in doubt: more than one atoms picture".
- What it did: `keep` exits 0, `run` says nothing of it, and shot 1 stays accepted and in the
  average. So README.md's way to throw out "any shot" does nothing here either. With a second laser
  reading in place of the picture, the shot is kept in either order.
- 7fb0b88's journals do the same with the picture, and bd9394e's are right. Rule 9 exempts such old
  shots, so the owner may prefer to have rule 12 and README.md say less.

**2. A link out of in/ is denied even on the same disk.**
- Input: in/pictures, or in/camera.log, is a link to a place outside in/ on the same disk.
- Right answer: the worker runs, or the limit is stated as it is. README.md and NOTES.md only rule
  out a link "to another disk", and the advice is "Keep all of in/ on one disk".
- What it did: `run` exits 1 with "access is denied", and tells the operator to edit package.stet.
  No shot is lost.

### Gaps for the owner to decide
README.md, NOTES.md or a claim names each of these, or one like it. I saw each happen.
1. **A finished measurement's journal can lose its end unnoticed,** since the request list is empty.
   NOTES.md only names restoring an old one, but damage does the same. With the second half of a
   journal zeroed, `status` showed 0 of 4 accepted, with no warning. `run` said that it dropped the
   "last line", got 2 of the 4 back, ignored the later triggers and asked for a used number again.
2. **A keep is undone if the journal's last line is damaged,** even by losing only its newline.
   `status` gives no warning. That line stays the last until the worker adds another.
3. **`keep` trusts an old release's count.** 7fb0b88 counted an 8-bit picture with two 16-bit ones.
   That shot was kept with 11983 atoms, beside a true 2773. And where 00c1839 had left only wild
   shots, and `atoms_per_pixel` then went from 1000 to 800, a kept 2773 joined two counts of 2218 from
   identical pictures. Should `keep` refuse, or warn, when the journal doesn't give a count's imaging?
4. **`keep` refuses once a replacement has filled the setting.** Raising the target lets it through,
   but the replacement is still run, so no time is saved. The target can't be put back: even
   `results` then fails.
5. **A reference has no age limit, and its second run is ignored.** One vouched for shots a week
   later, though it had been run again meanwhile and had far too few atoms.
6. **A garbled line for the last request stalls both sides.** One message says that the line makes no
   sense, and none says to log a `skip`.
7. **Setting the clock back, or raising `dark_ms`, takes accepted shots back,** as README.md warns.
8. **Lowering `dark_ms` can give one picture to two shots.** After a change from 500 to 300, a trigger
   came 400 ms after a reference's, and its atoms picture was missing. It was counted with that
   reference's dark picture, and both stayed sound. It takes two timings within one shot's length.
9. **A recount knows a picture only by its name.** One that had been overwritten moved a mean from
   2773 to 4605.5, with no warning and the same imaging.
10. **A reading of `nan`, `inf` or `1e999` isn't a wild one.** Its line is ignored, so the shot is
    incomplete and can't be kept. As a second reading, it spoils nothing.
11. **A log that's rotated while the worker is stopped loses its unread lines.** A reference was then
    incomplete, and the shots before it were lost.

## 2027-01-08, of 7936151
The code is the same as in the review above, and I looked where that one didn't. I found four small
bugs. None of them loses an accepted shot or changes a count.

### What I tried
All of it was on the built program.
- 4,159 shots of random pictures against a formula of my own, with light regions, saturation, bad
  pixels and five bit depths. Every count and light verdict agreed. Pictures of 25 million pixels
  were counted and recounted rightly.
- Measurements of 3,000 shots with 131 stops by SIGINT, SIGTERM or SIGHUP, and with 23 writes that
  failed at a file size limit, while `status`, `results` and `recount` ran beside the worker. Others
  had their logs rewritten in place 9,900 times, or an output that nobody read for 12 s. No shot was
  spoiled or lost.
- in/ swapped, removed or linked while the worker ran, links for out/ and plan.json, closed standard
  streams, a pipe for a picture, and shot numbers and counts near 2^63.
- An instrument's log with 2 million lines of history. The worker started in 4 s, but all of it went
  into the journal (177 MB), and each start reports every line again.

### Bugs
**1. An instrument whose clock was stuck makes every start take minutes.**
- Input: in/readings/laser.log has 200,000 lines that all have the time 0, and values from 9.5 to 10.5
  with six decimals, such as `0 9.650856`. That's a week of readings, at one every 3 s. Give
  `shots run LAB`.
- Right answer: the first request within seconds. The same log with a clock that ticks takes 0.3 s.
- What it did: it took 153 s to make the first request. The next `run` took 151 s, though the
  measurement was finished by then. 100,000 lines took 39 s, and 30,000 took 3.6 s. Once those lines
  were taken out of the log, `run` took 0.1 s.

**2. A link is denied even if it stays inside in/.**
- Input: in/pictures/TIME.pgm is a link to ../raw/frame1.pgm, or in/readings/laser.log is a link to
  ../laser-today.log. Both files are in in/, on the same disk.
- Right answer: the file is read, or the limit is stated as it is. README.md and NOTES.md only rule
  out a link "to another disk".
- What it did: `run` exits 1 with "access is denied", and so does the next `run`. A link from
  in/camera.log to raw/c.log works, and so does one within in/readings. This goes beyond bug 2 above,
  so ruling out links that leave in/ wouldn't make the words true.

**3. A camera that pads its times with zeros never gets a shot counted.**
- Input: the trigger `0000003000 0`, the line `0000003100` in in/camera.log, and the file
  in/pictures/0000003100.pgm. The other two pictures and the reading are written the same way.
- Right answer: the shot is counted. README.md says that the line is `TIME` and the file is TIME.pgm,
  and doesn't rule out leading zeros.
- What it did: it took the lines, and then called the shot incomplete, with "in/pictures/3100.pgm: no
  such file or folder". It asked for another reference.

**4. `run` makes an empty journal as it refuses a missing one.**
- Input: stop the worker with requests on the list, remove out/journal.jsonl, and give `shots run LAB`.
- Right answer: it stops and changes nothing, as NOTES.md says.
- What it did: it exits 1, but leaves an empty out/journal.jsonl, and says that "its end is lost or
  damaged".

### Gaps for the owner to decide
These are in addition to the eleven above. I saw each happen. The first six can leave a wrong
average, and the rest cost shots or time.
1. **A garbled trigger line lets its picture join the wrong shot,** which SPEC.md says never happens.
   README.md's proof leaves out "a trigger that was never logged". Shot 1 lost its dark picture, and
   shot 2 fired 400 ms later, with a line that made no sense. Shot 1 was accepted with shot 2's atoms
   picture as its dark, at 9592 atoms for a true 2773. The worker reported the bad line and two stray
   pictures just after that shot, but didn't doubt it.
2. **A shot's pictures are only compared with each other,** and not with its references'. With no
   `region`, a shot whose three pictures were binned 2 by 2 was accepted at 693, beside 2773 for the
   same cloud. NOTES.md's "of another size" could be read as ruling that out. A shot whose atoms
   picture was a copy of its probe picture was accepted too, at 0.
3. **Bad pixels lower a count without a trace.** With `max_bad_pixels` at 1, making one of four pixels
   one step darker, and so opaque, took a count from 7378 to 2079. Nothing in `results` shows that a
   pixel was left out. Likewise, a 12-bit camera that gives 65535 as its maximum had pixels at 4095
   counted as good. Only NOTES.md says that it has to give 4095.
4. **A recount keeps the shots of a reference that it leaves out.** It left one out because "the probe
   light changed too much", and still averaged both shots that it had vouched for.
5. **A `skip` after its shot's trigger is ignored without a word,** and the shot was accepted. A
   sequencer that gives up a shot in that way is never told.
6. **A shot that's taken back can still look accepted.** A second picture spoiled a reference. `run`
   didn't name the two shots that went with it, and its last table still showed them as accepted and
   that reference as passed. If the line comes after the worker has exited, `status` and `recount` go
   on counting them until someone gives `run` again.
7. **One damaged byte before the journal's last line shuts off all the results.** `results` and
   `recount` print nothing, and the logs can't rebuild them: with out/ removed, every trigger was
   ignored. Nothing in README.md tells the operator to back the journal up.
8. **README.md's "A later line is still matched" only holds for `dark_ms` plus `wait_ms`,** as NOTES.md
   says. A reference's trigger came 1.2 s late, where those made 0.8 s. It had "no atoms picture", and
   its two shots were lost. With a restart just after that line, all three counted.
9. **A restart forgets a waiting shot's pictures if their log has been rotated,** though they had been
   read and were in the journal. A reference that only lacked its reading then had "no atoms picture",
   and its two shots were lost.
10. **Adding an instrument spoils the shots that were run but not yet judged.** A reference that was
    run while the worker was stopped had "no field reading", and took two shots with it.
11. **Correcting a wild reading in its log rules out `keep`.** The new value is a second reading, so
    the shot loses its count for good. An operator might well try that first.
12. **A request list that's removed isn't written again** until it changes or the worker restarts.
    Both sides then wait, with no message.
