# Reviews

## 2027-01-08, of 07f13c5
I found two small bugs, and none in how this release matches, counts or keeps the shots that it
judged itself.

### What I tried
All of it was on the built program.
- 150 random measurements against a model of my own, with every kind of spoiled shot, late second
  lines and triggers on the edge of each rule, replaced logs, kills, changes of plan and two keeps at
  once. Every accepted shot, count, mean, error and recount agreed.
- Extreme readings, odd NUMBERs, plans, PGM files and folder names, links, signals, a paused worker
  and one core. A journal that's replaced in use stops the worker, and nothing is lost.
- `keep` on journals written by three earlier releases: 7fb0b88, 00c1839 and bd9394e.
- Backlogs of 60,000 shots with the least and the largest `interval`, 10,000 settings, and 204,000
  shots. The slowest step took 29 s, to fill a request list of 204,000.

### Bugs
**1. An old release's shot stays kept though it has a second picture.**
- Input: with the release at 00c1839, run shots 0 to 3, where 0 and 3 are references that pass and
  shot 1 has a wild reading. Stop the worker, and log a second atoms picture for shot 1, 1 ms after
  its first. With this release, and room in the setting, give `shots keep LAB 1` and then `shots run LAB`.
- Right answer: shot 1 doesn't count once `run` has read that line. Rule 12 says that a shot whose
  pictures are in doubt is never kept. README.md says that `keep` takes an earlier release's shots,
  and that "a second picture or reading … still takes it back". With `run` before `keep`, the program
  itself refuses: "its pictures are in doubt: more than one atoms picture".
- What it did: `keep` exits 0, `run` says nothing of it, and shot 1 stays accepted and in the
  average. So README.md's way to throw out "any shot" does nothing here either. With a second laser
  reading in place of the picture, the shot is kept in either order.
- 7fb0b88's journals do the same with the picture, and bd9394e's are right. Rule 9 exempts such old
  shots, so the owner may prefer to have rule 12 and README.md say less.

**2. A link out of in/ is denied even on the same disk.**
- Input: in/pictures, or in/camera.log, is a link to a place outside in/ on the same disk.
- Right answer: the worker runs, or the limit is stated as it is. README.md and NOTES.md only rule
  out a link "to another disk", and the advice is "Keep all of in/ on one disk".
- What it did: `run` exits 1 with "access is denied", and tells the operator to edit package.stet.
  No shot is lost.

### Gaps for the owner to decide
README.md, NOTES.md or a claim names each of these, or one like it. I saw each happen.
1. **A finished measurement's journal can lose its end unnoticed,** since the request list is empty.
   NOTES.md only names restoring an old one, but damage does the same. With the second half of a
   journal zeroed, `status` showed 0 of 4 accepted, with no warning. `run` said that it dropped the
   "last line", got 2 of the 4 back, ignored the later triggers and asked for a used number again.
2. **A keep is undone if the journal's last line is damaged,** even by losing only its newline.
   `status` gives no warning. That line stays the last until the worker adds another.
3. **`keep` trusts an old release's count.** 7fb0b88 counted an 8-bit picture with two 16-bit ones.
   That shot was kept with 11983 atoms, beside a true 2773. And where 00c1839 had left only wild
   shots, and `atoms_per_pixel` then went from 1000 to 800, a kept 2773 joined two counts of 2218 from
   identical pictures. Should `keep` refuse, or warn, when the journal doesn't give a count's imaging?
4. **`keep` refuses once a replacement has filled the setting.** Raising the target lets it through,
   but the replacement is still run, so no time is saved. The target can't be put back: even
   `results` then fails.
5. **A reference has no age limit, and its second run is ignored.** One vouched for shots a week
   later, though it had been run again meanwhile and had far too few atoms.
6. **A garbled line for the last request stalls both sides.** One message says that the line makes no
   sense, and none says to log a `skip`.
7. **Setting the clock back, or raising `dark_ms`, takes accepted shots back,** as README.md warns.
8. **Lowering `dark_ms` can give one picture to two shots.** After a change from 500 to 300, a trigger
   came 400 ms after a reference's, and its atoms picture was missing. It was counted with that
   reference's dark picture, and both stayed sound. It takes two timings within one shot's length.
9. **A recount knows a picture only by its name.** One that had been overwritten moved a mean from
   2773 to 4605.5, with no warning and the same imaging.
10. **A reading of `nan`, `inf` or `1e999` isn't a wild one.** Its line is ignored, so the shot is
    incomplete and can't be kept. As a second reading, it spoils nothing.
11. **A log that's rotated while the worker is stopped loses its unread lines.** A reference was then
    incomplete, and the shots before it were lost.
