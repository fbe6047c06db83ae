# Notes

## Open questions about the spec
- May FOLDER/sprites be a link to FOLDER itself? That used to work. It's now refused, since it isn't a folder *inside* FOLDER, and `--clean` would delete the sheets behind it.

## Rules that must always hold
1. Every shadow is cast by the bodies and props in the picture, and the parents judge that same shadow.
2. Children keep their proportions, in every pose and from every direction.
3. Loops join, and a foot on the ground doesn't slide, except in the skid.
4. A disguise is one that children could hold: balanced, above the ground, and with nobody inside anybody else. It stays so as they land in it, wobble and yawn.
5. A disguise survives until the first minute that its likeness is under 70%, and nobody ranks below a rival who was caught sooner.
6. The same seed and options always give the same pictures.
7. A run never saves over a silhouette that it was given, deletes one, or breaks the path to one.
8. A silhouette with specks gives the same ranking and pictures as it does with them rubbed out, and nothing but a speck is ever dropped.
9. No action is a still: at any number of frames that's allowed, its frames don't all show one pose, unless the disguise leaves no room to move.
10. A run that's refused for something in its way, such as a silhouette, leaves the disk as it found it, even with `--clean`. Rule 7 comes first if a silhouette is linked or moved into the folder while a run is under way: the run stops on reaching it.
11. Laying the shadow and then the body over a sheet's bare ground and wall gives that sheet again, within 3 levels in each channel, except in pixels where two edges meet.
12. Every shadow in a wall sheet or a layer is cast by that cell's bodies and props. In each row of a wall sheet, the wobble's first frame shows the very shadow that the parents judged in that minute.
13. `--wall` and `--layers` only add files and parts of the guide. They change neither the ranking nor any other picture.
14. `--clean` deletes nothing but what's directly in FOLDER or FOLDER/sprites, and nothing whose name doesn't end in `.ppm`. Without it, or in a run that exits with 1 or 2, nothing is deleted.
15. `--clean` changes neither the ranking nor any file that the run saves.
16. What's drawn in one piece is shown and judged in one piece, at every size. The village's own things are exempt.

## Other rules
- A shadow is judged on a house's wall, since the midnight sun stretches one on the ground past recognition.
- The sun circles at 15° an hour, and is 4° high at midnight. A disguise that lasts until 03:00 is never caught.
- The parents' eyes follow a shadow as it slides along the wall and sinks over its foot, so only a change of shape counts against it. They ignore the shadow of the feet and ankles, which is already on the ground at midnight.
- Hats, hair, smocks and props take up room as bodies do. Things that touch may press 1 cm into each other.
- Bodies and props may overlap in the sprint, the skid, the snap before it lands, the dance and while being carried.
- In the pose, each joint moves only as far as there's room, so children in a tight disguise wobble and stretch less.
- A tie in survival goes to the better likeness over the whole night.
- A sheet has at least 3 frames.
- The grids in sprites/ are lit by the 18:00 sun, so that each whole shadow fits in its cell. The disguises only read on the wall, in the other sheets.
- A wall sheet's wall is the house's white card, so it dims a little as the sun moves round. Its cells are tall enough for the wall's foot to cross both of their sides.
- A TIME has two digits on each side of its colon, and `caught` is in small letters.
- The skid's sawdust counts as a prop, in the layers and in the shadows.
- A body layer's colors aren't multiplied by the matte.
- The layers show what their sheet does, so a sliver of shadow that's too thin for the sheet to catch isn't in them either.
- Each grid is saved, then its matte, body and shadow, then its wall sheet and that one's three.
- A picture at the wall grows if it has to, so that it shows the whole of each child, prop and shadow.
- Rivals take the things in turn, starting with the reindeer, the spruce and the signpost. Supplied silhouettes replace those, and there can't be more of them than rivals.
- Each village thing has a few props to choose from, and a supplied one has them all.
- Each patch counts alone, however many specks there are, and light holes aren't filled. The built-in things keep all of their marks.
- Once its specks are gone, a supplied silhouette is cropped, stood on the ground and scaled to between 1.1 and 2.3 m. README.md says what becomes of thin parts. A text mark is square, and `X`, `x`, `*` and `@` are dark too.
- Where scaling leaves a patch in pieces, each drawn line between them is put back, in the cells that it overlaps. A size at which no patch is in pieces is left alone. A cell with two patches in it belongs to the one with more marks there, so a line that only comes near another patch isn't joined to it.
- There are at most 12 rivals, each with a color and a friend of their own.
- Sheets are lettered in ASCII capitals. Any other character of a silhouette's name is shown as `?`.
- A run replaces files of the same names in its folder, and without `--clean` leaves the others. If one that it would replace is a silhouette that it was given, it's refused before the search, naming the one that would be saved first. Between two rivals, it names the one who entered first. A silhouette under a name that this run doesn't save is fine.
- A pipe, a socket or a device under a name that the run saves is an obstacle too, unless `--clean` deletes it. So is a link that `--clean` would delete, if the way to FOLDER/sprites goes through it.
- Of several obstacles, a run names a silhouette, or else FOLDER/sprites, or else the one that would be saved first. A link to a silhouette counts as that silhouette, unless it leads out of its folder and `--clean` deletes it.
- During a run, a silhouette is both the file that was read, wherever it's moved to, and any file that takes its place at the given path. A copy isn't one, and a move to another disk makes a copy. Deleting one doesn't stop the run.
- `--clean` follows no link inside FOLDER, so if FOLDER/sprites is a link, everything behind it stays as it was until the run saves there, even the guide. A link whose name ends in `.ppm` is deleted even if it leads to a folder or to nothing.
- `--clean` keeps a given silhouette's file, any hard link to it, and every link that the given path goes through, to a file or a folder. It doesn't count them. Other links to it are deleted.
- `--clean` goes through FOLDER/sprites and then FOLDER, in order of name. It stops at the first picture that it can't delete, and prints no count.
- sheets.json is an empty list from before the first sprite sheet is deleted or saved until after the last is saved, so a run that stops partway leaves no false guide. If it can't be emptied first, as on a full disk, `--clean` deletes the pictures and then empties it. Nothing is synced, so after a power cut, run it again.
