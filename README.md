# Nobody Here but Shadows

A sprite maker for children who dodge bedtime under the midnight sun. From a seed, it carves a gang of jointed basswood rivals, and searches for poses whose shadows pass for a reindeer, a spruce, a signpost, a pump, a windmill or a coffee pot. They may use an oar, a bucket, a broom, birch branches, fence pickets and a friend. Then the sun moves on, and out come the elbows.

    stet build
    tmp/main night
    tmp/main cats --seed 5 --gang 3 --silhouette silhouettes/cat.txt --directions 8

The first run takes about 40 seconds on four cores, and writes about 250 MB. It prints the ranking:

    1. Sunna the fidget: reindeer, with Runa, caught at 02:25
    2. Ante the dreamer: spruce, on Pekka's shoulders, caught at 01:48
    3. Lasse the daredevil: signpost, with Elle, caught at 01:21
    4. Oskar the stoic: pump, all alone, caught at 00:59
    5. Liv the show-off: windmill, with Mikkel, caught at 00:43

| It saves | Which shows |
|-|-|
| `results.ppm` | the ranking, with each disguise coming apart through the night |
| `village.ppm` | the whole gang at midnight |
| `NAME.ppm` | one rival at the wall: sprinting, skidding, snapping into the pose, wobbling, yawning, being carried to bed and dancing |
| `sprites/NAME-ACTION.ppm` | one of those actions as a bare grid on a flat color. Columns are frames, and rows are directions, clockwise from facing right |
| `sprites/sheets.json` | each grid's cell size, ground anchor and duration, and how far to move the sprite after each frame so that its feet don't slide |

`--help` lists the other options: `--effort`, `--frames` and `--scale`.

**Your own silhouette** is a text file with `#` for shadow and `.` for light, like those in silhouettes/, or a PBM, PGM or PPM picture that's dark on light. Upright shapes work best. Repeat `--silhouette` to share several among the rivals.

It exits with 1 for a silhouette that it can't use, 2 for a wrong option and 3 if it can't save.

## How sure it is
**Proved:**
- Given each minute's likeness, a disguise survives exactly until the first one under 70%, and a better likeness never gets a child caught sooner.
- Sorting the rivals keeps each one once, and never below a rival who was caught sooner.
- A shadow that's nowhere on its thing scores 0, and none but an exact one can score 100%. The scores in between are only tested.
- A PPM's pixel data has every pixel in order. Its header is only tested.

**Checked as it runs:** the search keeps a pose only if it's balanced and above the ground, with none of the solids that are drawn more than a centimeter inside another, except at a joint. Each frame of a landing, a wobble or a yawn passes the same check.

**Only tested:** that shadows fall just where the solids block the sun, that the judged shadow is the one on the wall, that bones keep their lengths, that loops join and planted feet stay put, that no sprite is cut off, that silhouettes are read correctly, that the search finds passable disguises, and that a seed repeats exactly.
