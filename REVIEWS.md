# Reviews

## 2027-01-07, after `--clean`
One small bug turned up. Below, `$small` is `--gang 1 --effort 1 --frames 3 --directions 1 --scale 8`.

### Bug: a straight hairline isn't refused as too thin
- **Input:** `yes '#' | head -400 > pole.txt`, and then `tmp/main out $small --silhouette pole.txt`. One row of 5,000 marks does the same.
- **Right answer:** exit 1, with "the silhouette's lines are too thin to cast as a shadow". The pole is under 0.6 cm thick even at 2.3 m, and NOTES.md says that a silhouette with nothing thicker than 2 cm is refused.
- **What it did:** exited with 0, saved every sheet, and printed `1. Sunna the fidget: pole, all alone, caught at 00:00`. The same pole is refused if it leans or has a crossbar. So is a plus sign of 401 by 401 marks with strokes of 5, though those are 2.9 cm thick at 2.3 m. Nothing is lost either way.

### For the owner to decide
Each of these was seen. They follow the written rules or take an unusual step, but could hurt a user.
1. **`--clean` can delete the old pictures for a run that can't save new ones.** Make a run in out/, move out/sprites elsewhere and leave a link to it, as you might for a larger disk. The next `--clean` run deletes the three pictures in out/, and then exits with 3 and "access is denied". Without `--clean`, such a link is refused only after the search. README.md says that nothing behind the link is deleted, but not that a link out of FOLDER can't be used. A folder named out/results.ppm, or a file named out/sprites, also stops a run only after the deleting and the search. Should these be refused first?
2. **Two runs in one folder can leave a false guide, and both exit with 0.** With `--gang 1 --effort 1` at `--scale 64` and `--scale 60` together, one try in three left three sheets whose sizes weren't the guide's. A `--clean` run that started while another was saving left a guide that named two missing sheets. Should the second run be refused?
3. **A silhouette that's moved during the search isn't protected.** Start with `--silhouette mine.ppm`, and then `mv mine.ppm out/results.ppm`. The run saves over it and exits with 0. With `ln` in place of `mv` it stops, as rule 10 says. Does rule 7's "never" cover a move?
4. **`--clean` can break the path of a silhouette that it spares.** With the links top.ppm → mid.ppm → real.ppm in out/, and `--silhouette out/top.ppm`, it deletes mid.ppm, as NOTES.md allows. The drawing stays, but the same command then exits with 1.
5. **`tmp/main out/sprites --clean` deletes an earlier run's sheets and leaves its guide,** out/sprites/sheets.json, which still names them.

### What else was tried, and held
- **`--clean`:** odd names, a folder within another run's, `.` as FOLDER, a picture that really can't be deleted, and a silhouette given by a link, a hard link, a pipe or another path to the folder. No deletion went outside the two folders, or took a name that doesn't end in `.ppm`.
- **Silhouettes:** the cat as text with CRLF and a BOM, P2, P4, 16-bit P5, P6, and enlarged 600 times, all gave the same sprite sheet. Empty and cut-short files were refused. Dithered, outlined and inverted drawings, and long or odd file names, ran as expected.
- **Sheets:** in two runs with 15 rivals in all, at scales 8 and 46, every sheet fitted its guide, had a clear border and moved. Its layers added up to it by README.md's formula, away from the wall's foot and pixels where a body's edge meets a shadow's.
- **Poses:** 264 new searches, on the village's things and five odd shapes, passed the project's checks for collisions, sliding feet, loops, stills and the ground. Every gang of 12 from seeds 0 to 4,999 had a pose to start from.
- **Limits:** the least and greatest seeds, and the largest sheets with eight wall times and layers. For one rival, those take 6 minutes and 6.9 GB.
