# shots

A worker that assembles each shot of a repeating atom experiment, holds its result between
reference shots, and asks again for the shots that were spoiled. SPEC.md has the brief.
