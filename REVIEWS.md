# Reviews

## 2027-01-07, after `--clean`
One small bug turned up. Below, `$small` is `--gang 1 --effort 1 --frames 3 --directions 1 --scale 8`.

### Bug: a straight hairline isn't refused as too thin
- **Input:** `yes '#' | head -400 > pole.txt`, and then `tmp/main out $small --silhouette pole.txt`. One row of 5,000 marks does the same.
- **Right answer:** exit 1, with "the silhouette's lines are too thin to cast as a shadow". The pole is under 0.6 cm thick even at 2.3 m, and NOTES.md says that a silhouette with nothing thicker than 2 cm is refused.
- **What it did:** exited with 0, saved every sheet, and printed `1. Sunna the fidget: pole, all alone, caught at 00:00`. The same pole is refused if it leans or has a crossbar. So is a plus sign of 401 by 401 marks with strokes of 5, though those are 2.9 cm thick at 2.3 m. Nothing is lost either way.

### For the owner to decide
Each of these was seen. They follow the written rules or take an unusual step, but could hurt a user.
1. **`--clean` can delete the old pictures for a run that can't save new ones.** Make a run in out/, move out/sprites elsewhere and leave a link to it, as you might for a larger disk. The next `--clean` run deletes the three pictures in out/, and then exits with 3 and "access is denied". Without `--clean`, such a link is refused only after the search. README.md says that nothing behind the link is deleted, but not that a link out of FOLDER can't be used. A folder named out/results.ppm, or a file named out/sprites, also stops a run only after the deleting and the search. Should these be refused first?
2. **Two runs in one folder can leave a false guide, and both exit with 0.** With `--gang 1 --effort 1` at `--scale 64` and `--scale 60` together, one try in three left three sheets whose sizes weren't the guide's. A `--clean` run that started while another was saving left a guide that named two missing sheets. Should the second run be refused?
3. **A silhouette that's moved during the search isn't protected.** Start with `--silhouette mine.ppm`, and then `mv mine.ppm out/results.ppm`. The run saves over it and exits with 0. With `ln` in place of `mv` it stops, as rule 10 says. Does rule 7's "never" cover a move?
4. **`--clean` can break the path of a silhouette that it spares.** With the links top.ppm → mid.ppm → real.ppm in out/, and `--silhouette out/top.ppm`, it deletes mid.ppm, as NOTES.md allows. The drawing stays, but the same command then exits with 1.
5. **`tmp/main out/sprites --clean` deletes an earlier run's sheets and leaves its guide,** out/sprites/sheets.json, which still names them.

### What else was tried, and held
- **`--clean`:** odd names, a folder within another run's, `.` as FOLDER, a picture that really can't be deleted, and a silhouette given by a link, a hard link, a pipe or another path to the folder. No deletion went outside the two folders, or took a name that doesn't end in `.ppm`.
- **Silhouettes:** the cat as text with CRLF and a BOM, P2, P4, 16-bit P5, P6, and enlarged 600 times, all gave the same sprite sheet. Empty and cut-short files were refused. Dithered, outlined and inverted drawings, and long or odd file names, ran as expected.
- **Sheets:** in two runs with 15 rivals in all, at scales 8 and 46, every sheet fitted its guide, had a clear border and moved. Its layers added up to it by README.md's formula, away from the wall's foot and pixels where a body's edge meets a shadow's.
- **Poses:** 264 new searches, on the village's things and five odd shapes, passed the project's checks for collisions, sliding feet, loops, stills and the ground. Every gang of 12 from seeds 0 to 4,999 had a pose to start from.
- **Limits:** the least and greatest seeds, and the largest sheets with eight wall times and layers. For one rival, those take 6 minutes and 6.9 GB.

## 2027-01-07, a second look
The program is the same as above, and so is `$small`. Three small bugs turned up, and none loses a picture.

### Bug: a short thin part of a silhouette is dropped, so the shape falls apart
- **Input:** two blocks joined by a neck, and then a box that's shaded with lines. Each is a single patch, so it has no specks.

      python3 -c "for y in range(400): print('.'*30+'#' if 100<=y<124 else '#'*100)" > neck.txt
      python3 -c "for y in range(448): print('#'*200 if y%4==0 else '#'+'.'*198+'#')" > hatch.txt
      tmp/main out $small --silhouette neck.txt

- **Right answer:** the thing beside the rival's name in results.ppm, which the shadow is scored against, is in one piece. Rule 8 says that nothing but a speck is ever dropped, and NOTES.md says that a part thinner than 2 cm is thickened to 4 cm.
- **What it did:** exited with 0, with no warning. The neck is gone, and the upper block floats 8 cm above the lower. At the default effort it's gone too, and the gap is 4 cm. With `$small`, the box becomes five slabs, and both of its sides and all of its lines are missing from the four 8 cm gaps. It was whole at the default effort. silhouettes/cat.txt, enlarged 30 times, outlined and shaded on every fourth row, came out cut right across in four places.

### Bug: `--clean` follows a link at FOLDER/sprites, and empties the guide behind it
- **Input:** `tmp/main out $small; mv out/sprites out/keep; ln -s keep out/sprites`. Then start `tmp/main out --clean`, and interrupt it during the search.
- **Right answer:** out/keep is as it was. NOTES.md and README.md say that `--clean` follows no link inside FOLDER, and README.md says that the guide is emptied because its sheets are gone.
- **What it did:** left all seven sheets in out/keep, but replaced their sheets.json with `[]`, so a game can't play them. Without `--clean`, the same interrupted run leaves the guide whole.

### Bug: a thin part can be thickened to 8 cm
- **Input:** a block with a mast in its middle, `python3 -c "for y in range(400): print('#'*120 if y>250 else '.'*59+'##')" > mast.txt`, and then `tmp/main out $small --silhouette mast.txt`.
- **Right answer:** a mast of 4 cm, as NOTES.md says. It's drawn under 1.2 cm thick, even at 2.3 m.
- **What it did:** the mast in results.ppm is 8 cm thick all the way up, also at the default effort. Moved nine marks to the left, it's 4 cm.

### For the owner to decide
1. **A colored or dim picture can become another shape, with no warning.** A pixel only counts as dark if its red, green and blue average under half, which README.md and NOTES.md don't say. An orange cat (255, 165, 0) with black eyes, on white, became just its two eyes. A tree with a light green crown became its trunk. A black cat on gray paper (120) became a solid rectangle, and was "never caught". All three exited with 0, and a gray cat (128) on white was refused as having nothing dark. Should dark be judged against the picture's own background?
2. **Interrupting a save leaves a hidden piece of a picture, which `--clean` keeps.** Ctrl-C left out/.sunna.ppm.61e23a0d5ccab749.saving~, of 2 MB, and it was still there after `--seed 2 --clean`. The ticket only allows deleting names that end in `.ppm`. Should the program's own leftovers go too?
3. **If nothing can be written, `--clean` leaves a guide that names deleted sheets.** README.md names this gap. Under `ulimit -f 0`, the run deleted all ten pictures, kept the old sheets.json and exited with 3. I didn't try a real full disk.

### What else was tried, and held
- **Honest shadows:** for 12 rivals at the default effort, I scored the shadow again from the saved wall sheets' shadow layers, with a script of my own. At `caught` and 02:59 it was within 2 points in 100 of the guide, and at 00:00 within 6. I also looked over their results and village, a story, a grid and some layers.
- **Slivers:** in six rivals' layers at scale 46, the least that skips samples, no missing piece of a shadow or a matte was over 4 pixels, compared with scale 92.
- **FOLDER:** before or after the options, nested and new, with `/./` or `..`, as a link, and with a newline, a `*` or a byte that isn't UTF-8. A link in the place of results.ppm or sheets.json stops the run with 3, and what it leads to is unharmed.
- **During the search:** a silhouette that's edited, deleted or relinked does no harm. A FOLDER that's replaced is used, and one that's deleted gives 3.
- **Limits:** `--effort 1000`, a silhouette of one mark, and a limit on file size, which gives 3 and leaves no part of a file. A full standard output is reported, with exit code 101.
- **Headers:** a raw PGM with a comment that touches its last number, as in `255#c`, is called damaged. I didn't count that, since it's refused and so unusual.
