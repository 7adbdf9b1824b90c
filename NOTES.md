# Notes

## Open questions about the spec
None.

## Rules that must always hold
1. A shot counts only when the reference shots before and after it both pass.
2. A missing picture never causes later pictures to join the wrong shot. The owner has settled one exception: an unlogged trigger that leaves no stray goes unnoticed.
3. For each setting, accepted, pending and requested shots never add up to more than its target.
4. Every incomplete, skipped or doubtful shot is asked for again, until its setting has all that it needs.
5. A crash or a restart never loses an accepted shot, counts one twice, or gives one request number two meanings. The owner has settled one exception: `run` doesn't copy the journal when it starts. So if the disk refused both to save a line and to remove it, and nobody then copied the journal, a later power cut can lose that line and those just after it.
6. A line of a log that's read again, as after a restart or when the log is replaced by a copy, changes nothing.
7. All the counts in an average were made with the same `atoms_per_pixel`, `region`, `light_region` and `saturation_intensity`. That goes for a recount's averages too.
8. Changing the plan never changes how an earlier shot was judged. The one exception is an overlap, which goes by the timing in use when the second trigger is read.
9. A shot for which two different pictures or readings fit one place doesn't count, whenever the worker reads them. A shot that an earlier release judged is exempt.
10. With a light region and no saturation intensity, scaling the light of one whole picture changes its count by rounding at most, unless a pixel goes bad.
11. A recount with unchanged imaging and pictures gives each shot that it counts the count it had.
12. A shot whose pictures or light are in doubt is never kept.
13. Once `keep` has exited 0, no crash or restart undoes it, and the shot counts once however often it's kept.
14. A sound journal is never called lost, even after a crash or beside a running worker.
15. No shot of another size than the first passed reference's before it counts or is kept. A shot that an earlier release judged is exempt.
16. No shot that's too close to a known stray counts or is kept. A shot whose release didn't save its timing is exempt.

## Other rules
- The three pictures are those of absorption imaging: atoms, probe light alone, and dark. The camera doesn't say which is which. Each is known by how long after the trigger it was taken.
- A reference shot passes when it's whole, its light ratio and readings are in range and its atom count is within the plan's bounds. One that's skipped or incomplete didn't pass, so the shots on both sides of it are run again.
- A reference shot has no age limit, and a second run of it isn't looked at. "Before" and "after" go by the order of the sequencer's log, whatever the times say.
- A shot is pending from its trigger until it's spoiled or the reference shot after it is decided.
- The settings that still have room take turns. A replacement has a new number, and a setting is tried for as long as it takes.
- No setting is requested until a reference shot has passed, at the start or after one that didn't. Requests that are already on the list stay there.
- Reporting a request skips all those before it that weren't reported.
- A request waits for its trigger for ever. If the sequencer's line for the last one on the list is garbled, is rotated away unread, or looks just like an early skip, both sides wait until someone logs `skip NUMBER`.
- A `skip` that follows its shot's trigger is ignored, and the shot counts if it's sound.
- A trigger whose number isn't on the list counts for nothing.
- A line that repeats an earlier trigger, picture or reading exactly is ignored.
- A skip whose number isn't on the list is ignored for good, even when the log is read again. It's known by its number, the trigger above it and how many skips lie between. So a log that's trimmed has to keep the trigger above any skip that it keeps.
- A shot is incomplete if a picture, its file or a reading is missing.
- A shot is doubtful if another trigger overlaps it, two different pictures or readings fit one place, a stray is too close, a picture is damaged or of another size or bit depth (its PGM maximum), either region doesn't fit or has no good pixel, too many pixels are bad, the probe light changed too much, or a reading is out of range.
- The first reference to pass goes by shot number, whichever is counted first. So the size is only fixed once no earlier reference is pending, and later shots of another size then lose their counts. It stays fixed if that reference is spoiled afterwards. The size's note comes ahead of the light's, a reading's and drift.
- The light ratio is held to `max_light_change` exactly, and not as `results` rounds it. Pictures that give no count have no ratio, and keep their own note.
- Two triggers overlap if they're no further apart than `dark_ms` plus twice `tolerance_ms`, by the plan that's in use when the second is read. Even an accepted shot is then taken back, with any that it vouched for. Setting the lab's clock back looks the same, and so can cost sound shots.
- A shot is counted as soon as it's whole. A trigger that overlaps it, a second picture or reading, or a stray still spoils it, even if it had drifted or was unconfirmed. Its count, ratio and readings are then no longer shown. If both are read together, the note names the overlap. A shot that was spoiled without a count keeps its note.
- A shot that an earlier run left unjudged goes by the plan of the run that judges it.
- An instrument's log is still read after it leaves the plan, if a shot that was judged with it has a count. Its lines then only serve to spoil such shots.
- A picture or a reading waits for its trigger as long as a trigger waits for it. Then it's reported, and that run gives it to no shot, though it still counts as one of two for a place. A line that makes no sense is reported and ignored.
- A trigger's places go by the timing that its shot was judged under, or else by the one that it was read under. A picture is also no stray to a shot by whose timing it fits a logged trigger. So a trigger that's logged after the wait saves the shots that are still to be judged, but gives none back.
- A picture between a trigger's places is a stray too, but isn't reported unless it spoils a shot. The stray's note comes after a second line's and the size's, and ahead of the light's, a reading's and drift.
- A stray is remembered for good. A picture that's still waiting when the worker stops waits afresh in the next `run`, even if its log is gone, and so do those that an earlier release read. Shots near it count meanwhile, and the table may say that every target is reached. `run` doesn't wait for a picture that could spoil no count.
- A pixel is saturated when it has its picture's PGM maximum, so a 12-bit camera has to give 4095 there.
- A negative count is kept, since noise can cause one and dropping it would bias the average.
- A log may have CR LF line endings, blank lines and a byte-order mark.
- A log that's missing is empty, and one that's cut or replaced is read from its start. A change in place is only noticed if it moves or alters the last 256 bytes that were read.
- The instruments report by logs in the lab's folder, on a clock that they all share. in/ may be a link, but a link from inside it to another disk is denied, and the worker stops and says so.
- Any other failure to read a log or a picture stops the worker, and spoils no shot. It stops a recount too, which then prints no table.
- The plan is read when a command starts. It's refused if it drops a setting that has been requested, or puts a target below the most shots that setting has had accepted, pending and requested at once.
- A reference shot's count doesn't stop the imaging from changing, and one that passed under the old imaging still vouches for the shots after it. Naming the whole picture as the region is a change of region.
- Every earlier release's counts were made without `light_region` and `saturation_intensity`, so `run` refuses either while such a count is accepted or pending. No earlier release can read a journal once `run` has used either.
- If an earlier release's journal doesn't give its `atoms_per_pixel` and `region`, its counts are taken to have those of the first `run` that adds to it, which even a finished measurement's does. That release can't read the journal afterwards.
- A recount looks at each shot's own pictures, and holds them to the folder's size from the reference that fixed it on. Readings aren't judged again, and a reference that's left out doesn't take its shots with it.
- A journal is too old to say which pictures a shot had if the release that judged that shot didn't save its timing. Reading the camera's log again later doesn't change that.
- `keep` gives way to rules 1, 3 and 7. It refuses a shot unless both its references have passed, its setting has room, and it was counted with the imaging of the latest `run`. The plan's present imaging and limits play no part.
- `keep` doesn't wait for other shots that are pending, so a shot may be kept before its sound neighbors are accepted.
- `keep` says that a shot's release is too old if nothing else stands in its way, or only a lack of room. It still exits 0 for such a shot if it's already accepted.
- `keep` ends by putting a copy of the journal in its place, even for a shot that was already kept. If that fails, it exits 1 though the shot may be kept.
- A kept shot is taken back like any accepted one, even for a line that was logged before `keep` and read after it. If it's only a reference that's spoiled, the shot is unconfirmed and its note is still "kept by hand".
- No earlier release can read a journal once a shot has been kept, the size has been fixed or a stray has been found.
- A damaged last line of the journal is taken for a crash and dropped, and so is damage that runs on into the start of that line. If that line kept a shot, the shot has to be kept again. Damage anywhere else stops every command, even a changed digit or a missing line.
- A missing journal is lost if out/ has a request list, even an empty one. An out/last_request.txt that's missing or makes no sense is passed over, and the next `run` writes it again.
- A journal from before lines had checksums is still read. Damage to it that makes sense is only noticed once the worker has added a line, and a shot that its release accepted despite an overlap stays accepted.
- Only one worker or `keep` may run on a folder, and `status`, `results` and `recount` may run beside it. Nothing under in/ is ever changed or removed.
