# Nobody Here but Shadows

A sprite maker for children who dodge bedtime under the midnight sun. From a seed, it carves a gang of jointed basswood rivals, and searches for poses whose shadows pass for a reindeer, a spruce, a signpost, a pump, a windmill or a coffee pot. They may use an oar, a bucket, a broom, birch branches, fence pickets and a friend. Then the sun moves on, and out come the elbows.

    stet build
    tmp/main night
    tmp/main cats --seed 5 --gang 3 --silhouette silhouettes/cat.txt --directions 8

The first run takes about 40 seconds on four cores, and writes about 250 MB. It prints the ranking:

    1. Sunna the fidget: reindeer, with Runa, caught at 01:35
    2. Ante the dreamer: spruce, on Pekka's shoulders, caught at 01:31
    3. Oskar the stoic: pump, all alone, caught at 01:16
    4. Lasse the daredevil: signpost, with Elle, caught at 00:58
    5. Liv the show-off: windmill, with Mikkel, caught at 00:37

| It saves | Which shows |
|-|-|
| `results.ppm` | the ranking, with each disguise coming apart through the night |
| `village.ppm` | the whole gang at midnight |
| `NAME.ppm` | one rival at the wall: sprinting, skidding, snapping into the pose, wobbling, yawning, being carried to bed and dancing |
| `sprites/NAME-ACTION.ppm` | one of those actions as a bare grid on a flat color. Columns are frames, and rows are directions, clockwise from facing right |
| `sprites/sheets.json` | each grid's cell size, ground anchor and duration, and how far to move the sprite after each frame so that its feet don't slide |

`--help` lists the other options: `--effort`, `--frames` and `--scale`.

**Your own silhouette** is a text file with `#` for shadow and `.` for light, like those in silhouettes/, or a PBM, PGM or PPM picture that's dark on light. Upright shapes work best. Repeat `--silhouette` to share several among the rivals.

Specks are ignored. A patch is a group of dark marks or pixels that are joined by their sides or corners, and one with fewer than a hundredth as many marks as the largest patch is a speck. That can't always tell dirt from drawing: a tiny detail is lost unless it's joined on, and a large blot is kept.

It exits with 1 for a silhouette that it can't use, 2 for a wrong option and 3 if it can't save, or if a sheet would replace one of your silhouettes. That refusal comes before the search, and changes nothing on the disk.

## How sure it is
**Proved:**
- The contest gives every rival one place, with the thing that was their turn, and a pose for their own body and their friend's.
- Each minute's likeness, from 00:00 to 02:59, is the score of that rival's disguise in that minute. Casting the shadow that's scored is only tested.
- A disguise survives exactly until the first minute under 70%, and a better likeness never gets a child caught sooner.
- Nobody ranks below a rival who was caught sooner, and a tie goes to the better likeness. The results sheet and the printed ranking can only be given a list in that order. What they make of it is only tested.
- A shadow that's nowhere on its thing scores 0, and one scores 100% just when it's exact. The scores in between are only tested.
- The program never reads the clock, or any random number that doesn't come from the seed.
- Every file is saved by one function, which first checks that the file isn't a silhouette. That it's given all of them, and compares them rightly, is only tested.
- Nothing is searched for, made or saved until a check for silhouettes in the way has found none. That it covers every file of the run is only tested.
- A PPM's pixel data has every pixel in order. Its header is only tested.

**Checked as it runs:** a pose is kept only if it's balanced and above the ground, with none of the solids that are drawn more than a centimeter inside another. It's proved that every rival's disguise, and every pose of a wobble or a yawn, has passed that check. Putting those poses into frames is only tested. So is the check itself, against a slow measurement of the solids. It lets a part overlap the one that it hangs from, such as a thigh and the trunk, or a prop and the forearm that holds it.

**Only tested,** mostly on 16 disguises that the search really found (in poses/) and on random ones:
- Shadows fall just where the solids block the sun, and the judged shadow is the drawn one, cell for cell, on the wall and on the ground.
- Every drawn piece keeps its size and its place on the body, through each action and from each direction. No prop vanishes at a small `--scale`.
- Every action moves, at each number of frames from 3 to 24.
- Loops join, and planted feet stay put, also when a sheet is played by its guide.
- No action puts a body or a prop in the ground, and nobody is inside anybody as they land in the pose.
- No child or prop is cut off in any sheet, and nor is its shadow.
- The guide fits the sheets beside it, even after a run that couldn't save them all.
- The words, charts and photographs of the results belong to the rival and the minute that they name.
- A silhouette loses its specks and nothing else, as a slow model of the rule says, and gives the same ranking and pictures as a clean one.
- Silhouettes are read correctly and in time and memory in proportion to their files, the search finds passable disguises, and a seed repeats exactly, on one core or several.

**Not checked:** collisions outside the pose, which are common. In the leap of the snap, legs and props pass through their own child or the friend, and a prop or a hand dips into a body as they run, skid, dance or are carried. That's allowed, since it hardly shows at a sprite's size.
