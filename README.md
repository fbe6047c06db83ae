# Nobody Here but Shadows

This command makes sprite sheets of children who dodge bedtime under the midnight sun, by striking poses whose shadows pass for village things. Build it, and give it a FOLDER to save in:

    stet build
    tmp/main night

That run takes about 30 seconds on four cores, and saves about 250 MB of PPM pictures in night/. It prints a ranking:

    1. Sunna the fidget: reindeer, with Runa, caught at 01:35
    2. Ante the dreamer: spruce, on Pekka's shoulders, caught at 01:31
    3. Oskar the stoic: pump, all alone, caught at 01:16
    4. Lasse the daredevil: signpost, with Elle, caught at 00:58
    5. Liv the show-off: windmill, with Mikkel, caught at 00:37

From a seed, the program carves a gang of jointed basswood rivals. For each of them, it searches for a pose whose shadow looks like a reindeer, a spruce, a signpost, a pump, a windmill or a coffee pot. They may use an oar, a bucket, a broom, birch branches, fence pickets and a friend. Then the sun moves on from midnight, and out come the elbows. A rival is caught in the first minute that their shadow's likeness to the thing is under 70%, and whoever lasts longest wins.

| It saves | Which shows |
|-|-|
| `results.ppm` | the ranking, with each disguise coming apart through the night |
| `village.ppm` | the whole gang at midnight |
| `NAME.ppm` | the story sheet, with one rival at the wall: sprinting, skidding, snapping into the pose, wobbling, yawning, being carried to bed and dancing |
| `sprites/NAME-ACTION.ppm` | one of those actions as a bare grid on a flat color. Columns are frames, and rows are directions, clockwise from facing right |
| `sprites/NAME-ACTION-wall.ppm` | with `--wall`, that action at a blank wall, where the disguise shows. Columns are frames, and rows are times |
| `sprites/…-matte.ppm`, `-body.ppm` and `-shadow.ppm` | with `--layers`, each grid and wall sheet taken apart, for a background of your own |
| `sprites/sheets.json` | the guide, which tells a game how to play each sprite sheet |

`--seed` chooses another gang, `--gang` sets how many rivals it has, and `--effort` sets how long to search. `--frames`, `--directions` and `--scale` set a sprite sheet's columns, its rows and its pixels to a meter. `--help` gives their ranges.

## Sprites for a game
Each rival has seven actions, which are `sprint`, `skid`, `snap`, `wobble`, `yawn`, `carried` and `dance`. The guide, `sprites/sheets.json`, is a list with an entry for each sheet. Its distances are in pixels, to the right and down.
- `file` names the sheet. It has `frames` columns and `directions` rows, and each cell is `cell_width` by `cell_height`.
- `anchor` is the point on the ground to place the sprite by, measured from a cell's top left corner.
- `milliseconds` is how long the whole action lasts, and `loops` says whether it repeats.
- `step_after_frame` has a list for each row, which says how far to move the sprite after each frame so that its feet don't slide.

This run also saves wall sheets and layers:

    tmp/main out --gang 1 --wall 00:00 --wall caught --layers

### Wall sheets
The disguises only show on a wall. Each `--wall TIME` adds a row to the wall sheets, lit by that minute's sun. TIME is HH:MM, from 00:00 to 02:59, or `caught`, which is the minute when that rival is caught, or 02:59 if they never are. Give it up to eight times. The wall is endless, and the camera is the story sheet's, so `--directions` doesn't apply. In each row, the wobble's first frame has the shadow that the parents judged.

A wall sheet's entry in the guide follows its grid's. It has `directions` 1, steps along the wall for each row, and two more fields:
- `wall_foot` has the two points where the wall's foot meets a cell's left and right sides. Like the anchor, they're in pixels from the cell's top left corner.
- `rows` has each row's `time`, its `likeness` from 0 to 1000, and `caught`, which stays true from the minute of capture on.

### Layers
`--layers` saves three more pictures for each grid and wall sheet, with the same cells. Its entry in the guide names them:
- `matte` is how much of each pixel the people and props cover, from black for none to white for all. The skid's sawdust counts as a prop.
- `body` is their color, with no ground or wall in it. It isn't multiplied by the matte, but it's black where the matte is.
- `shadow` is how much of the ground or wall is in shadow, white for all. It goes on behind the bodies, so you can show it alone.

Lay the shadow over your background, and then the body. For each of red, green and blue, on the values as they're saved:

    behind = lit + (shaded - lit) * shadow / 255
    pixel  = behind + (body - behind) * matte / 255

| Background | `lit` | `shaded` |
|-|-|-|
| The ground, in grids and wall sheets | 238, 232, 219 | 117, 144, 197 |
| The wall, above `wall_foot` | the row's top left pixel, which dims from 255, 250, 240 at midnight | 106, 141, 212 |
| Your own, such as grass | its pixel | its pixel times 0.49, 0.62 and 0.90, for the same blue light |

With the first two, you get the sheet again to within 3 levels, except in pixels where two edges meet. Layers take up three times as much room as their sheets, and about twice as long to make.

## Your own silhouette
The rivals can attempt a shape of yours in place of the village's things:

    tmp/main cats --seed 5 --gang 3 --silhouette silhouettes/cat.txt --directions 8

A silhouette is a text file with `#` for shadow and `.` for light, like those in silhouettes/, or a PBM, PGM or PPM picture that's dark on light. Upright shapes work best. Repeat `--silhouette` to share several among the rivals.

Specks are ignored. A patch is a group of dark marks or pixels that are joined by their sides or corners, and one with fewer than a hundredth as many marks as the largest patch is a speck. That can't always tell dirt from drawing: a tiny detail is lost unless it's joined on, and a large blot is kept. Each patch that's left stays in one piece when it's scaled, joined along the lines that you drew.

## Clearing out old pictures
A run replaces files of the same names and leaves the rest, so an earlier run's pictures can pile up. **`--clean` deletes them, and it also deletes pictures that this program didn't make.** Before the search, it deletes every file whose name ends in `.ppm`, in small letters, that's directly in FOLDER or in FOLDER/sprites. It doesn't ask, and there's no undo. Then it prints `Old pictures deleted: N` above the ranking.

    tmp/main night --seed 2 --clean

- Files with other endings stay, and so do folders and whatever is deeper inside them. The old `sheets.json` is emptied, since its sheets are gone.
- A link is deleted itself, and never what it points to. If FOLDER/sprites is a link, nothing behind it is deleted or emptied.
- A picture that you give this run as a `--silhouette` stays, and so does every link that its path goes through. They aren't counted. Your other `.ppm` silhouettes in those folders are deleted.
- If a picture can't be deleted, the run names it and exits with 3, without searching. A run that exits with 1 or 2, or that's refused for something in its way, deletes nothing.

## When a run is refused
The program exits with 1 for a silhouette that it can't use, 2 for a wrong option and 3 if it can't save or delete, or if something is in its way:
- A sheet would replace one of your silhouettes.
- FOLDER/sprites is a file, or a link that doesn't lead to a folder inside FOLDER. FOLDER itself doesn't count. To use another disk, move or link the whole of FOLDER.
- A name that the run saves belongs to a folder, or to a link that the run won't delete.

Those refusals come before any deleting or searching, and change nothing on the disk. A full disk or a missing permission may only be reported when it's met. If you move or link a silhouette to a sheet's name during the search, the run stops on reaching that name. A copy isn't protected.

## Limits
- A pixel is dark only if its gray level, or the average of its red, green and blue, is under half of the picture's maximum. The paper's color isn't considered, so orange counts as light, and dim gray paper as dark.
- A shape is scaled to between 1.1 and 2.3 m, in cells of 4 cm. A thin part may come out 4 or 8 cm thick, depending on where it falls.
- A silhouette with nothing thicker than about 2 cm is refused as too thin, but that's only approximate. A straight hairline may be accepted, and lines of 3 cm may be refused.
- If you interrupt a save, it can leave a hidden piece of a picture, with a name like `.sunna.ppm.61e23a0d5ccab749.saving~`. `--clean` doesn't delete it.
- If you use another run's sprites/ as FOLDER, `--clean` deletes that run's sheets but leaves its guide, which still names them.

## How sure it is
`stet prove` checks the proofs, and `stet test --scripts` runs the tests.

### What is proved
- Every rival gets one place in the ranking, attempts the thing that was dealt to them, and poses with their own body and their own friend.
- Each minute's likeness, from 00:00 to 02:59, is the score of that rival's disguise in that minute. Casting the shadow that's scored is only tested.
- A disguise survives exactly until the first minute under 70%, and a better likeness never gets a child caught sooner.
- `--wall caught` means the first minute under 70%, or 02:59 if there's none. The guide gives each minute its own likeness, and says caught just when that minute or an earlier one was under 70%. Reading a TIME, and matching those minutes to a sheet's rows, are only tested.
- Nobody ranks below a rival who was caught sooner, and a tie goes to the better likeness over the whole night. Drawing and printing that ranking are only tested.
- A shadow that's nowhere on its thing scores 0, and one scores 100% just when it's exact. The scores in between are only tested.
- The program never reads the clock, or any random number that doesn't come from the seed.
- The only files whose contents a run reads are those given as `--silhouette`. It may look at names, links and files' details anywhere on the disk, which it needs to follow a silhouette's path.
- A run finishes its check of what's in the way before it searches or changes the disk, and looks for a silhouette again before it saves each file. If it finds one, it doesn't save over it. That these checks find every obstacle is only tested, as is finding a silhouette that you move or link there during the search.
- Only `--clean` deletes anything, only before the search, and only names that end in `.ppm`. A run that exits with 1 or 2 deletes nothing. Keeping to the two folders, sparing folders and silhouettes, and finding every picture are only tested. Saving over a file of the same name doesn't count as deleting it.
- With `--clean`, the search only begins if no deletion failed, and the count is the number of deletions. Printing the count is only tested.
- A PPM's pixel data has every pixel in order. Its header is only tested.

### What is checked as it runs
A pose is kept only if it's balanced and above the ground, with none of the solids that are drawn more than a centimeter inside another. It's proved that every rival's disguise, and every pose of a wobble or a yawn, has passed that check. Putting those poses into frames is only tested. So is the check itself, against a slow measurement of the solids. The check lets a part overlap the one that it hangs from, such as a thigh and the trunk, or a prop and the forearm that holds it.

### What is only tested
Most of these are tested on 16 disguises that the search really found, which are in poses/, and on random ones.
- Shadows fall just where the solids block the sun, and the judged shadow is the drawn one, cell for cell, on the wall and on the ground. That goes for the wobble's first frame in each row of a wall sheet too.
- The layers add up to their sheet. The matte and the shadow agree with a slow model, and no ground or wall gets into the body.
- `--wall` and `--layers` change neither the ranking nor any other picture.
- `--clean` changes neither the ranking nor any file that the run saves, and changes nothing behind a link inside FOLDER. It keeps just the links that a silhouette's path needs.
- Every drawn piece keeps its size and its place on the body, through each action and from each direction. No prop vanishes at a small `--scale`, from a sheet or its matte.
- Every action moves, at each number of frames from 3 to 24.
- Loops join, and planted feet stay put, also when a sheet is played by its guide.
- No action puts a body or a prop in the ground, and nobody is inside anybody as they land in the pose.
- No child or prop is cut off in any sheet, and nor is its shadow.
- The guide fits the sheets beside it, even after a run that couldn't save or delete them all. It may not fit if two runs use the folder at once, or if a `--clean` run can't empty the guide first, as on a full disk, and then stops before it has.
- The words, charts and photographs of the results belong to the rival and the minute that they name.
- A silhouette loses its specks and nothing else, as a slow model of the rule says, and gives the same ranking and pictures as a clean one.
- No patch of a supplied silhouette falls apart at any size, and a join only goes where there's ink.
- Silhouettes are read correctly and in time and memory in proportion to their files, the search finds passable disguises, and a seed repeats exactly, on one core or several.

### What isn't checked
Collisions outside the pose aren't checked, and they're common. In the leap of the snap, legs and props pass through their own child or the friend, and a prop or a hand dips into a body as they run, skid, dance or are carried. That's allowed, since it hardly shows at a sprite's size.
