# Notes

## Open questions about the spec
- The spec doesn't say where a shadow is read. Here it's on a house's wall, since the midnight sun stretches a shadow on the ground past recognition.
- It doesn't say when a disguise stops surviving. Here that's the first minute at which its likeness is under a fixed pass mark.

## Rules that must always hold
1. Every shadow is cast by the bodies and props in the picture, and the parents judge that same shadow.
2. Children keep their proportions, in every pose and from every direction.
3. Loops join, and a foot on the ground doesn't slide, except in the skid.
4. A disguise is one that children could hold: balanced, above the ground, and with nobody inside anybody else.
5. A disguise survives until the first minute that it fails, and nobody ranks below a rival who was caught sooner.
6. The same seed and options always give the same pictures.
