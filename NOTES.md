# Notes

## Rules that must always hold
1. Every shadow, in any sheet or layer, is cast by the bodies and props in that picture, and the parents judge that same shadow. So in each row of a wall sheet, the wobble's first frame shows the very shadow that they judged in that minute.
2. Children keep their proportions, in every pose and from every direction.
3. Loops join, and a foot on the ground doesn't slide, except in the skid.
4. No action is a still: at any number of frames that's allowed, its frames don't all show one pose, unless the disguise leaves no room to move.
5. A disguise is one that children could hold: balanced, above the ground, and with nobody inside anybody else. It stays so as they land in it, wobble and yawn.
6. A disguise survives until the first minute that its likeness is under 70%, and nobody ranks below a rival who was caught sooner.
7. The same seed and options always give the same ranking and pictures. `--wall` and `--layers` only add files and parts of the guide, and `--clean` changes nothing that the run saves.
8. Laying the shadow and then the body over a sheet's bare ground and wall gives that sheet again, within 3 levels in each channel, except in pixels where two edges meet.
9. A supplied silhouette loses its specks and nothing else, and gives the same ranking and pictures as it does with them rubbed out. What's drawn in one piece is shown and judged in one piece, at every size. The village's own things are exempt.
10. A run never saves over a silhouette that it was given, deletes one, or breaks the path to one. If a silhouette or anything else is in its way, it's refused and leaves the disk as it found it, even with `--clean`. If a silhouette is linked or moved into its way later, it stops on reaching it.
11. `--clean` deletes nothing but what's directly in FOLDER or FOLDER/sprites, and nothing whose name doesn't end in `.ppm`. Without it, or in a run that exits with 1 or 2, nothing is deleted.
12. A run reads the contents of no file but the silhouettes that it was given.

## Other rules
### The contest
- There are at most 12 rivals, each with a color and a friend of their own.
- Rivals take the things in turn, starting with the reindeer, the spruce and the signpost. Supplied silhouettes replace those, and there can't be more of them than rivals.
- Each village thing has a few props to choose from, and a supplied one has them all.
- A shadow is judged on a house's wall, since the midnight sun stretches one on the ground past recognition.
- The sun circles at 15° an hour, and is 4° high at midnight. A disguise that lasts until 03:00 is never caught.
- The parents' eyes follow a shadow as it slides along the wall and sinks over its foot, so only a change of shape counts against it. They ignore the shadow of the feet and ankles, which is already on the ground at midnight.
- Hats, hair, smocks and props take up room as bodies do.
- In the pose, each joint moves only as far as there's room, so children in a tight disguise wobble and stretch less.

### The pictures
- A sheet has at least 3 frames.
- The grids in sprites/ are lit by the 18:00 sun, so that each whole shadow fits in its cell.
- A picture at the wall grows if it has to, so that it shows the whole of each child, prop and shadow. A wall sheet's cells are also tall enough for the wall's foot to cross both of their sides.
- A TIME has two digits on each side of its colon, and `caught` is in small letters.
- The layers show what their sheet does, so a sliver of shadow that's too thin for the sheet to catch isn't in them either.
- Sheets are lettered in ASCII capitals. Any other character of a silhouette's name is shown as `?`.

### Silhouettes
- A text mark is square. `X`, `x`, `*` and `@` are dark too, and a space is light.
- Each patch counts alone, however many specks there are, and light holes aren't filled.
- Once its specks are gone, a silhouette is cropped and stood on the ground.
- Where scaling leaves a patch in pieces, each drawn line between them is put back, in the cells that it overlaps. A cell with two patches in it belongs to the one with more marks there, so a line that only comes near another patch isn't joined to it.

### Saving and deleting
- A run saves the results, the village, the stories and then the sprites, from the winner down. Each grid is saved, then its matte, body and shadow, then its wall sheet and that one's three.
- Of several obstacles, a run names a silhouette, or else FOLDER/sprites, or else anything else. Of two of a kind, it names the one that would be saved first, and between two rivals, the one who entered first.
- A link to a silhouette counts as that silhouette, unless it leads out of its folder and `--clean` deletes it.
- A pipe, a socket or a device under a name that the run saves is an obstacle too, unless `--clean` deletes it. So is a link that `--clean` would delete, if the way to FOLDER/sprites goes through it.
- During a run, a silhouette is both the file that was read, wherever it's moved to, and any file that takes its place at the given path. A move to another disk makes a copy, which isn't one. Deleting one doesn't stop the run.
- `--clean` also keeps any hard link to a given silhouette, and doesn't count it. It deletes other links to one, and links that lead to a folder or to nothing, if their names end in `.ppm`.
- `--clean` goes through FOLDER/sprites and then FOLDER, in order of name. It stops at the first picture that it can't delete, and prints no count.
- sheets.json is an empty list from before the first sprite sheet is deleted or saved until after the last is saved, so a run that stops partway leaves no false guide. If it can't be emptied first, as on a full disk, `--clean` deletes the pictures and then empties it. Nothing is synced, so after a power cut, run it again.
