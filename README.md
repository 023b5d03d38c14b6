# hidecut

A full-screen terminal program for teaching leather cutting. A trainer traces a hide and marks its quality zones, scars and stretch. Trainees turn and slide the pieces of a shoe onto it. The program counts the complete pairs, shows which piece is holding back the next, and saves the layout with its yield.

    stet build                                   # writes tmp/main
    tmp/main practice.json --sample              # start on a hide that's already marked
    tmp/main hide.json                           # trace a new hide, or carry on with this file
    tmp/main goat.json --width 100 --height 80   # trace one on a table of this size, in cm
    tmp/main linh.json --hide hide.json          # give a trainee a copy of a hide
    tmp/main linh.json --report                  # print the pairs and the yield

It's laid out for 80 by 24 characters or more. Press `?` for all the keys, Tab to switch between the two jobs, `u` to undo and `q` to quit. The arrows move a little, `w a s d` move a lot, and `+` and `-` zoom. Changes are saved every second.

**Vietnamese typing (Telex or VNI) must be off.** It rewrites the keys, and the Backspace that it sends may take out a pin. The screen warns you when a letter such as đ arrives.

**Marking a hide.** Go around its edge, pin each corner with Space, and press Enter at the last. Then choose another tool with `2` to `8`, and outline each zone, scar or area of stretch in the same way. `b` paints with a brush instead, and `f` paints the whole hide, so `6` `f` is a quick start on the stretch.

Pins aren't saved, so fill an outline before you leave. Esc and `q` ask before they drop any pins, and only `y` goes ahead. Ctrl-C and signals, as when the window is closed, end the program without asking.

**Placing pieces.** `r` and `R` turn the piece in hand, and `W A S D` slide it until it nestles against something. Any bit of it that breaks a rule is red, and a line below says why. Enter places it and hands you the next piece that the pair needs. `x` picks a piece up again, and `f` looks for room anywhere on the hide.

**If saving fails,** because of the disk or because somebody else has changed the file, the screen says "Not saved" and why. The layout goes at once to rescued-N.json in the working folder, with the first free number, and so do later changes. The screen names that file, or says "Not rescued" if that failed too. Both saves go on being tried. Once the layout's own file can be saved again, the warning goes, and the rescued file is left as it is.

## The shoe
A pair is a left and a right of each of these parts, in one EU size from 35 to 46. Each part also has a hidden edge, which may lie on any grade or on a scar, but not on a hole.

| Part | Its face needs | It may be off the stretch by |
|-|-|-|
| vamp | A | 15° |
| toe cap | A | 10° |
| outer quarter | A or B | 20° |
| inner quarter | A or B | 25° |
| heel | A, B or C | 30° |
| tongue | A, B or C | 45° |

*Yield* is the share of the hide that's in complete pairs. *Used* counts the spare pieces too.

**Yields read low.** A piece takes every 5 mm cell that it touches, but only its pattern's area is counted. On the grid, a size 40 pair takes an eighth more leather than its patterns.

## What's proved
The hide is a grid of 5 mm cells, and these hold cell by cell for every layout, even one that has been repainted, undone or read from an edited file. None of them says that the program can't crash.

**Placing**
- Pieces never overlap.
- Each piece's face lies on the grade in the table above or better, and its hidden edge lies on leather. All of it is within the table's tolerance of that leather's stretch.
- A piece is refused only if it breaks one of those rules. Repainting lifts just the pieces that then would.
- Lifting takes the piece that's on the chosen cell, and changes nothing else in the layout.

**Sliding and looking for room**
- A slide goes straight, and ends where the piece fits. A piece that fitted at the start jumps over nothing, and couldn't go one cell further. One that didn't stops at the first place where it does, and is refused only if there's none.
- The search finds no room only if the piece fits nowhere, however it's turned in steps of 5°. Otherwise it finds the leftmost place with the least turning.

**Painting**
- Paint changes the cells that it's given and no others, and only the mark that it's for. So a zone keeps a scar, only tracing makes leather, and only a hole takes it away.

**Counting**
- The pairs in a size are exactly as many as its left and right pieces can make, and the total is their sum over all sizes. The piece that's named as holding back the next pair is one that it lacks.
- The yield is the area of the parts in complete pairs over the hide's area, rounded down to 0.1%. *Used* is the same for all the pieces, and is never less than the yield.

**Keeping the work**
- The text that a layout is saved as has that yield in it, and reads back as exactly the same layout.
- Undo and redo each move by one version, and lose none.
- Whenever a save fails, a rescue of the same layout is tried.
- Asking to cancel an outline or to quit keeps its pins, and so does answering no.

## Where the proofs stop
These are only tested.
- **Which cells a turned pattern's outline and face touch.** test/patterns.stet compares all 51,840 possible pieces with their true shapes. None misses a cell that it reaches into, or takes one that it stays clear of, to within 0.02 mm.
- **Each part's own area,** and that *used* can't pass 100%.
- **Which cells the trainer's outline or brush gives to the paint.**
- **The keys and the screen:** which action a key calls, that only `y` means yes, which paint a tool gives, what counts as one step for undo, that `u` and `U` take that step, and that the screen and the report show the proved numbers.
- **Getting the text to and from the disk,** including power cuts, signals, links, a failing disk, two people on one file, and which file a rescue goes to. The compiler checks that just one function can replace a file.

That a piece is at most 61 cells across, and covers its own middle, is checked at run time whenever one is made.
