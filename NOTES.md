# Notes

## Open questions about the spec
- **How do the instruments report?** The spec doesn't say. Here each one adds lines to a log of its own in a shared folder, stamped by a clock that they all share, and pictures are binary PGM files.
- **What are the three pictures?** They're taken to be those of absorption imaging: atoms, probe light alone, and dark. The camera doesn't say which is which. Each is known by how long after the trigger it was taken.
- **When does a reference shot pass?** Here, when it's whole, its readings are in range and its atom count is within the plan's bounds.
- **What if a reference shot is skipped or incomplete?** It didn't pass, so the shots on both sides of it are run again. Waiting for the next reference would waste fewer shots, but would count some that were never checked on time.

## Rules that must always hold
1. A shot counts only when the reference shots before and after it both pass.
2. A missing picture never causes later pictures to join the wrong shot.
3. For each setting, accepted, pending and requested shots never add up to more than its target.
4. Every incomplete, skipped or doubtful shot is asked for again, until its setting has all that it needs.
5. A crash or a restart never loses an accepted shot, counts one twice, or gives one request number two meanings.
