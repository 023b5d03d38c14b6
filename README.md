# hidecut

hidecut is a full-screen terminal program for teaching leather cutting. A trainer traces a hide and marks where its leather is good, where it's scarred and which way it stretches. Trainees then turn and slide the pieces of a shoe onto it. The program refuses a piece that breaks a rule, counts the complete pairs, shows which piece is holding back the next, and saves the work with its yield.

## Cut your first pair
You need a terminal of 80 by 24 characters or more, with Vietnamese typing turned off. From the top of this project, build the program and start on the practice hide:

    stet build
    tmp/main tmp/practice.json --sample

You're holding the first piece of a derby, the shoe that's built in. Press `f` to find room for it, and Enter to place it. The program then hands you the next piece. A pair has twelve, so press `f` and Enter twelve times in all, until the screen says "That completes a pair!" Press `q` to quit, and the program prints its report:

    1 pair from 55.9 dm²: yield 24.7%, used 24.7%
    Size 40: 1 pair. The next needs: left vamp, right vamp, left toe cap, right toe cap, left outer quarter, right outer quarter, left inner quarter, right inner quarter, left heel, right heel, left tongue, right tongue
    Shoe: derby

The first line says that 24.7% of the hide went into complete pairs, and the second lists what another pair would take. Your work is saved, so `tmp/main tmp/practice.json` carries on with it, and `tmp/main tmp/practice.json --report` prints the report again.

## The words that this page uses
- The *hide* lies on a *table*, which is a grid of 5 mm *cells*.
- Each cell of leather has a *grade*, from A, the best, to C, and an area of one grade is a *zone*. A *scar* is a blemish, which counts as worse than C. A *hole* has no leather.
- The *stretch* is the direction in which an area of leather gives, in degrees counterclockwise from level.
- A shoe is made of *parts*, such as the vamp and the heel, and a part's shape is its *pattern*. A *piece* is one left or right cut of a part, in one size.
- Each part wants the stretch to run a certain way across it. Its *tolerance* is how many degrees off that it may be.
- A *face* is an area of a part that shows on the finished shoe, and so needs a certain grade or better.
- The rest of the part is *hidden edge*, which goes under the sole or under another part. It may lie on any grade or on a scar, but not on a hole.
- A *layout* is a hide, a shoe and the pieces that are placed. Each layout is saved in a file of its own.
- The *yield* is the share of the hide that's in complete pairs. *Used* counts the spare pieces too.
- A *spot* is the smallest mark in the picture on the screen, which is half a character in colors and a whole one in letters. The further out you zoom, the more cells a spot holds.

## Starting a layout
Run `tmp/main FILE`, where FILE is the layout's file. If it exists, you carry on with it, and otherwise you get an empty table of 240 by 140 cm. These options start a new FILE in another way, or read one without opening the screen.

| Option | What it does |
|-|-|
| `--sample` | It starts on the practice hide, which is already marked. |
| `--width 100 --height 80` | It starts on an empty table of this size in cm, up to 500 each way. |
| `--hide OTHER` | It starts with the hide and the shoe from OTHER, which is another layout's file. This is how a trainer gives each trainee a copy of a hide. |
| `--keep-pieces` | With `--hide`, it keeps OTHER's pieces too. |
| `--shoe examples/sandal.json` | It starts with the shoe that this file describes, on any new hide. |
| `--report` | It prints FILE's pairs and yield. |
| `--print-shoe` | It prints FILE's shoe, in the form that `--shoe` reads. |

## On the screen
There are two jobs, marking the hide and placing pieces, and Tab switches between them. Press `?` for all the keys, `u` to undo and `q` to quit. The arrows move the cursor a little, `w a s d` move it a lot, and `+` and `-` zoom. `v` switches the picture between colors and letters.

**Vietnamese typing (Telex or VNI) must be off.** It rewrites the keys, and the Backspace that it sends may take out a corner that you've pinned. The screen warns you when a letter such as đ arrives.

### Marking a hide
Go around the hide's edge, pin each corner with Space, and press Enter at the last. That fills your outline with leather of grade C. Then choose another tool with `2` to `8`, and outline each zone, scar or area of stretch in the same way. `b` paints with a brush instead, and `f` paints the whole hide. Leather takes no piece until its stretch is marked, and `6` and then `f` is a quick start on that.

If Enter would change nothing, as when the tool needs leather and the outline holds none, it says so and keeps the pins. Choose another tool, and press Enter again.

Pins aren't saved, so fill an outline before you leave. Esc and `q` ask before they drop any pins, and only `y` goes ahead.

### Placing pieces
`1` to `9` choose a part, and `p` and `P` step to the next and the previous. `r` and `R` turn the piece in hand, and `W A S D` slide it until it nestles against something. Any bit of it that breaks a rule is red, and a line below says why. Enter places it and hands you the next piece that the pair needs. `x` picks a piece up again, and `f` looks for room anywhere on the hide. `h` hides the piece in hand while you move and zoom, and names the placed piece under the cursor.

### The picture
At every zoom, in colors and in letters, a spot that holds any cell of a placed piece shows a piece. So pieces look a little larger than they are when the view is zoomed out, and may hide a scar beside them. Holes, bare table, the piece in hand, outlines being pinned and the cursor with its brush show over them. A piece has a rim along its right and lower sides, which tells it from its neighbors.

### Yields read low
A piece takes every cell that it touches, so neighbors may lie a few millimeters apart, but only its pattern's area is counted. On the grid, a size 40 pair of derbies takes an eighth more leather than its patterns.

## Saving
Changes are saved every second, and when the program ends. Ctrl-Z doesn't save first, so the last second's changes wait until the program goes on or ends.

Ctrl-C and signals, as when the window is closed, end the program without asking. A signal or a closed window also drops any keys that are still waiting, and only a search for room that's under way holds up the last save. A signal leaves 30 s for that search and the save, so a search that outlasted them would cost the second before it. The slowest that we could contrive took 18 s.

**If saving fails,** because of the disk or because somebody else has changed the file, the screen says "Not saved" and why. The layout goes at once to rescued-N.json in the working folder, with the first free number, and so do later changes. The screen names that file, or says "Not rescued" if that failed too. Both saves go on being tried. Once the layout's own file can be saved again, the warning goes, and the rescued file is left as it is.

## The built-in derby
A layout has this shoe unless it was given another, and so do those from earlier versions. A pair is a left and a right of each of these parts, in one EU size from 35 to 46. Each part also has a hidden edge.

| Part | Its face needs | It may be off the stretch by |
|-|-|-|
| vamp | A | 15° |
| toe cap | A | 10° |
| outer quarter | A or B | 20° |
| inner quarter | A or B | 25° |
| heel | A, B or C | 30° |
| tongue | A, B or C | 45° |

## Shoe files
`--shoe` gives a new layout the shoe in a JSON file, such as this one, which is examples/sandal.json. The layout keeps its own copy, so the file isn't needed again.

    {"name": "Dép quai", "size": 40, "smallest": 30, "largest": 44, "parts": [
      {"name": "mũi", "per_foot": 1, "stretch": 90, "tolerance": 10,
       "outline": [[-60,-40],[60,-40],[60,40],[-60,40]],
       "faces": [{"grade": "A", "outline": [[10,-30],[50,-30],[50,30],[10,30]]},
                 {"grade": "B", "outline": [[-50,-30],[50,-30],[50,30],[-50,30]]}]},
      {"name": "strap", "per_foot": 2, "stretch": 30, "tolerance": 5,
       "outline": [[-200,-10],[200,-10],[200,10],[-200,10]], "faces": []}]}

Every field is required, and there are no others. Numbers are whole, with no decimal point.

| Field | What it gives |
|-|-|
| `name` | It has 1 to 20 printable characters. No two parts share one. |
| `size`, `smallest`, `largest` | The patterns are drawn in the EU size `size`, and scale in proportion from `smallest` to `largest`. They need 16 ≤ smallest ≤ size ≤ largest ≤ 50. |
| `parts` | There are 1 to 16 parts. Trainees are handed them in this order, so put the hardest to place first. |
| `per_foot` | Each foot needs this many of the part, from 1 to 4. A pair needs that many lefts and as many rights, all in one size. |
| `stretch` | The unturned left piece wants the stretch in this direction, from 0 to 179°. |
| `tolerance` | It may be this far off the leather's stretch, from 0 to 90°. Pieces turn in steps of 5°, so it has to reach from `stretch` to a multiple of 5: a stretch of 92 needs at least 2. |
| `outline` | It has 3 to 100 corners in millimeters, with x to the right and y down. It never crosses or touches itself, so don't repeat the first corner at the end. |
| `faces` | There are 0 to 4 faces, each with an `outline` and the `grade` that it needs: A, B or C. Where faces share a cell, the best grade applies. Their corners may lie up to 1 mm outside the part, and their sides may cross a hollow in it. A face only counts where the part lies. |

A part's outline is its left piece. The cursor holds it at [0,0], which has to be strictly inside, and in the largest size no corner may be over 400 mm from there. The right piece is the left mirrored top to bottom, stretch included.

A bad file starts no layout, and the message says where it's wrong, counting from 0: `"parts[1].per_foot": must be 1 to 4`.

Only `--shoe` refuses a tolerance that's too small for its stretch. A layout that already has one still opens, reports, prints its shoe and serves for `--hide`, so the shoe can be corrected and the pieces kept.

## Keeping the pieces
When a shoe is corrected, `--keep-pieces` saves laying out each hide again. Suppose that a trainee's layout is in linh.json, and the corrected shoe is in corrected.json:

    tmp/main new.json --hide linh.json --shoe corrected.json --keep-pieces

The new file starts with linh.json's pieces as well as its hide, and linh.json is left as it is. They keep their order, foot, size, turn and place, and each becomes the new shoe's part of the same name. Pairs and yield are counted by the new shoe. Without `--shoe` the shoe stays the same, so a trainer can hand out a half-finished layout. The option needs `--hide`.

A piece is left out if the new shoe lacks its part or its size. **It's also left out if the corrected part doesn't fit there,** because it would overlap an earlier piece that's kept, or lie off the leather, on too poor a grade or too far off the stretch. Until the first key, the status line says how many came along, as in "Kept 2 of 6 pieces." There's nothing to undo.

## What's proved
The compiler proves these statements from the code. They hold cell by cell for every shoe and every layout, even one that has been repainted, undone or read from an edited file. None of them says that the program can't crash.

**Placing**
- Pieces never overlap. A piece takes just the cells that its outline touches, however its faces are drawn.
- Those of a piece's cells that a face touches lie on the grade that its shoe gives that face or better, and the rest lie on leather. All of it is within its part's tolerance of that leather's stretch. The derby's grades and tolerances are those in the table above.
- A piece is refused only if it breaks one of those rules. Repainting lifts just the pieces that then would.
- Lifting takes the piece that's on the chosen cell, and changes nothing else in the layout.

**Sliding and looking for room**
- A slide goes straight, and ends where the piece fits. A piece that fitted at the start jumps over nothing, and couldn't go one cell further. One that didn't stops at the first place where it does, and is refused only if there's none.
- The search finds no room only if the piece fits nowhere, however it's turned in steps of 5°. Otherwise it turns the piece as little as it can, and takes the leftmost place where it then fits.

**Painting**
- Paint changes the cells that it's given and no others, and only the mark that it's for. So a zone keeps a scar, only tracing makes leather, and only a hole takes it away.

**Counting**
- The pairs in a size are exactly as many as its left and right pieces can make, with `per_foot` of each, and the total is their sum over all sizes. The piece that's named as holding back the next pair is the first that it lacks, and the numbers that it still needs are exact.
- The yield is the area of the parts in complete pairs over the hide's area, rounded down to 0.1%. *Used* is the same for all the pieces, and is never less than the yield.

**Carrying pieces over to another shoe**
- The hide stays the same. Each kept piece has the name, foot, size, turn and place that it had, they stay in order, and none is added.
- A piece is left out only if the new shoe lacks its part or its size, or if it would break a placing rule beside the earlier pieces that are kept. If the shoe is the same, so is the whole layout.

**Keeping the work**
- The text that a layout is saved as gives its true yield, and reads back as exactly the same layout, with the same shoe.
- A shoe that's read has just the values that its file gives, and the text that it's printed as reads back as the same shoe. `--shoe` then refuses it if any part's stretch is further than its tolerance from every multiple of 5.
- Undo goes back one version of the layout, and redo goes forward one. Neither loses a version.
- Whenever a save fails, a rescue of the same layout is tried.
- Asking to cancel an outline or to quit keeps its pins, and so does answering no.
- Filling an outline uses up its pins just when it changes the hide. Otherwise it warns, and leaves the pins, undo and redo as they were.

## What's only tested
Tests try these on examples and on generated inputs, but nothing proves them.
- **A turned pattern's outline and faces touch the right cells.** test/patterns.stet compares all 51,840 possible pieces of the derby with their true shapes, and 8,640 of an awkward shoe. None misses a cell that it reaches into, or takes one that it stays clear of, to within 0.02 mm for the derby and 0.05 mm for the other.
- **Other bad shoe files are refused,** and so are options that don't go together. Each gets the right message.
- **An older layout opens as a derby** with the same pieces.
- **`--keep-pieces` carries over the right file's pieces to the right shoe.** The status line gives their numbers, and OTHER and the shoe file are left as they were.
- **Each part's own area is right,** and *used* can't pass 100%.
- **The trainer's outline or brush gives the right cells to the paint.**
- **The picture shows every placed piece,** at every zoom, with a rim between neighbors.
- **The keys and the screen do what this page says.** That covers which action a key calls, that only `y` means yes, which paint a tool gives, which warning a fill gives, what counts as one step for undo, that `u` and `U` take that step, and that the screen and the report show the proved numbers.
- **The layout is saved every second and at the end,** however many keys are waiting, within the limits under "Saving".
- **The text gets to and from the disk.** The tests include power cuts, signals, links, a failing disk, two people on one file, and which file a rescue goes to. The compiler checks that just one function can replace a file.

That a piece is at most 163 cells across, and covers its own middle, is checked at run time whenever one is made.

To run the proofs and the tests yourself, use `stet prove --thorough` and `stet test --thorough --scripts`. AGENTS.md has a map of the code, and NOTES.md has the finer rules.
