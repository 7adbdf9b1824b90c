# Notes

## Open questions about the spec
None.

## Rules that must always hold
1. A shot counts only when the reference shots before and after it both pass.
2. A missing picture never causes later pictures to join the wrong shot. The owner has settled one exception: an unlogged trigger that leaves no stray goes unnoticed.
3. For each setting, accepted, pending and requested shots never add up to more than its target.
4. Every incomplete, skipped or doubtful shot is asked for again, until its setting has all that it needs.
5. A crash or a restart never loses an accepted shot, counts one twice, or gives one request number two meanings. The owner has settled one exception: `run` doesn't copy the journal when it starts. So if the disk refused both to save a line and to remove it, and nobody then copied the journal, a later power cut can lose that line and those just after it.
6. A line of a log that's read again, as after a restart or when the log is replaced by a copy, changes nothing.
7. All the counts in an average were made with the same `atoms_per_pixel`, `region`, `light_region` and `saturation_intensity`. That goes for a recount's averages too.
8. Changing the plan never changes how an earlier shot was judged. The one exception is an overlap, which goes by the timing in use when the second trigger is read.
9. A shot for which two different pictures or readings fit one place doesn't count, whenever the worker reads them. A shot that an earlier release judged is exempt.
10. With a light region and no saturation intensity, scaling the light of one whole picture changes its count by rounding at most, unless a pixel goes bad.
11. A recount with unchanged imaging and pictures gives each shot that it counts the count it had.
12. A shot whose pictures or light are in doubt is never kept.
13. Once `keep` has exited 0, no crash or restart undoes it, and the shot counts once however often it's kept.
14. A sound journal is never called lost, even after a crash or beside a running worker.
15. No shot of another size than the first passed reference's before it counts or is kept. A shot that an earlier release judged is exempt.
16. No shot that's too close to a known stray counts or is kept. A shot whose release didn't save its timing is exempt.

## Other rules
- The settings that still have room take turns, and each is tried for as long as it takes. A replacement has a new number. No setting is requested until a reference has passed, at the start or after one that didn't, but requests that are already on the list stay there.
- "Before" and "after" go by the order of the sequencer's log, whatever the times say. Reporting a request skips all those before it that weren't reported, and a trigger whose number isn't on the list counts for nothing.
- A skip whose number isn't on the list is ignored for good, even when the log is read again. It's known by its number, the trigger above it and how many skips lie between. So a log that's trimmed has to keep the trigger above any skip that it keeps.
- A log may have CR LF line endings, blank lines and a byte-order mark. A line that makes no sense is reported and ignored, and one that exactly repeats an earlier trigger, picture or reading is just ignored.
- A log that's missing is empty, and one that's cut or replaced is read from its start. A change in place is only noticed if it moves or alters the last 256 bytes that were read.
- Any failure to read a log or a picture, other than its being missing, stops the worker and spoils no shot. It stops a recount too, which then prints no table.
- A plan is refused if it drops a setting that has been requested, or puts a target below the most shots that setting has had accepted, pending and requested at once.
- A shot that an earlier run left unjudged goes by the plan of the run that judges it.
- An instrument's log is still read after it leaves the plan, if a shot that was judged with it has a count. Its lines then only serve to spoil such shots.
- A reference's count doesn't stop the imaging from changing, and one that passed under the old imaging still vouches for the shots after it. Naming the whole picture as the region is a change of region.
- A shot is counted as soon as it's whole. A negative count is kept, since noise can cause one and dropping it would bias the average.
- An overlap, a second line or a stray takes a shot's count away even if it had drifted or was unconfirmed, and its ratio and readings are then no longer shown either. A shot that was spoiled without a count keeps its note.
- Of several faults that are known together, the note names the first of these: an overlap, a second line, pictures that give no count, their size, a stray, the light, a reading, and drift.
- The first reference to pass goes by shot number, whichever is counted first. So the size is only fixed once no earlier reference is pending, and later shots of another size then lose their counts. It stays fixed if that reference is spoiled afterwards.
- A line that has waited for its trigger in vain still counts as one of two for a place.
- A trigger's places go by the timing that its shot was judged under, or else by the one that it was read under. A picture is also no stray to a shot by whose timing it fits a logged trigger. So a trigger that's logged after the wait saves the shots that are still to be judged, but gives none back.
- A picture between a trigger's places is a stray too, but isn't reported unless it spoils a shot.
- A stray is remembered for good. A picture that's still waiting when the worker stops waits afresh in the next `run`, even if its log is gone. Shots near it count meanwhile, and the table may say that every target is reached. `run` doesn't wait for a picture that could spoil no count.
- A recount holds each shot's pictures to the folder's size, from the reference that fixed it on. It doesn't judge readings again, and a reference that's left out doesn't take its shots with it.
- `keep` doesn't wait for other shots that are pending, so a shot may be kept before its sound neighbors are accepted.
- `keep` ends by putting a copy of the journal in its place, even for a shot that was already kept. If that fails, it exits 1 though the shot may be kept.
- A kept shot is taken back even for a line that was logged before `keep` and read after it. If it's only a reference that's spoiled, the shot is unconfirmed and its note is still "kept by hand".
- A damaged last line of the journal is taken for a crash and dropped, and so is damage that runs on into the start of that line. If that line kept a shot, the shot has to be kept again. Anywhere else, even a changed digit or a missing line is damage.
- A missing journal is only lost if out/ has a request list, even an empty one, or a last_request.txt. A last_request.txt that's missing or makes no sense is passed over, and the next `run` writes it again.
