# hidecut

A full-screen terminal program for teaching leather cutting. A trainer traces a hide and marks its quality zones, scars and stretch. Trainees turn and slide the pieces of a shoe onto it. The program counts the complete pairs, shows which piece is holding back the next, and saves the layout with its yield.

    stet build                                   # writes tmp/main
    tmp/main practice.json --sample              # start on a hide that's already marked
    tmp/main hide.json                           # trace a new hide, or carry on with this file
    tmp/main goat.json --width 100 --height 80   # trace one on a table of this size, in cm
    tmp/main linh.json --hide hide.json          # give a trainee a copy of a hide
    tmp/main linh.json --report                  # print the pairs and the yield

It's laid out for 80 by 24 characters or more. Press `?` for all the keys, Tab to switch between the two jobs, `u` to undo and `q` to quit. The arrows move a little, `w a s d` move a lot, and `+` and `-` zoom. Changes are saved every second.

**Marking a hide.** Go around its edge, pin each corner with Space, and press Enter at the last. Then choose another tool with `2` to `8`, and outline each zone, scar or area of stretch in the same way. `b` paints with a brush instead, and `f` paints the whole hide, so `6` `f` is a quick start on the stretch.

**Placing pieces.** `r` and `R` turn the piece in hand, and `W A S D` slide it until it nestles against something. Any bit of it that breaks a rule is red, and a line below says why. Enter places it and hands you the next piece that the pair needs. `x` picks a piece up again, and `f` looks for room anywhere on the hide.

## The shoe
A pair is a left and a right of each of these parts, in one EU size from 35 to 46. Each part also has a hidden edge, which may lie on any grade or on a scar, but not on a hole.

| Part | Its face needs | It may be off the stretch by |
|-|-|-|
| vamp | A | 15° |
| toe cap | A | 10° |
| outer quarter | A or B | 20° |
| inner quarter | A or B | 25° |
| heel | A, B or C | 30° |
| tongue | A, B or C | 45° |

*Yield* is the share of the hide that's in complete pairs. *Used* counts the spare pieces too.

## What's proved
The hide is a grid of 5 mm cells, and these hold cell by cell for every layout, even one that has been repainted, undone or read from an edited file.
- Pieces never overlap.
- All of each piece lies on leather of the grade that it needs or better, and within its tolerance of that leather's stretch.
- A piece is refused only if it breaks one of those rules. Repainting lifts just the pieces that then would.
- The pairs in a size are exactly as many as its left and right pieces can make, and the piece that's named as holding back the next is one that it lacks.
- A slide that's accepted ends at a place where the piece fits. If it fitted at the start, it couldn't go one cell further.

## What's only tested
Which cells a turned pattern touches, and the grade that it needs in each. Tracing and painting. That a slide goes straight and jumps over nothing, and the search for room. Areas, the yield and the total of pairs over all sizes. Undo, the keys and the screen. Saving and opening, including power cuts, a failing disk and two people on one file.
