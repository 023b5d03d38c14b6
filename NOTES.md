# Notes

## Open questions
None.

## Rules that must always hold
1. Pieces never overlap.
2. Every part of a piece lies on leather of its required grade or better, even after the hide is repainted.
3. A piece turned beyond its stretch tolerance is refused.
4. A piece that breaks none of those rules is never refused.
5. A pair counts only when all its left and right pieces exist in one size.
6. The piece that's said to hold back another pair really is missing from that pair.
7. A saved layout opens as it was left, with its true yield. Neither saving nor rescuing ever destroys somebody else's work.
8. Esc and `q` never drop a pin without a `y`.
9. After each try at saving, the work is in its own file or in the one that the screen names, or the screen says "Not rescued".

## Other rules
- A hidden edge may take a scar, and never a hole.
- A piece must be within its tolerance of every area under it. Leather whose stretch isn't marked takes no piece.
- The screen is in English.
- The built-in derby stays as it is. That includes three corners of a face that lie up to 0.13 mm outside their outline, so that about 1 piece in 20 takes a little more leather than its outline touches.
- A piece takes every cell that its outline touches, so neighbors may be a few millimeters apart. Its area in the yield is the pattern's own. Percentages are rounded down.
- A hide's area includes its scars, but not its holes.
- Angles are counterclockwise from level. An unturned piece points its toe to the right, and wants the stretch at 90°, across the foot. Turning it end for end makes no difference to that.
- An outline fills all that it goes around, even twice. Going around a part of it again the other way leaves that part out.
- Newly traced leather is grade C. Painting a zone doesn't erase a scar.
- A piece that doesn't fit slides to the first place in that direction where it does.
- If the next pair lacks several pieces, the one that's named is the first in README.md's table, left before right. It's for the size that's in hand.
- `f` finds the leftmost place with the least turning, in steps of 5°, and turns counterclockwise if both ways are as good. It doesn't try to save good leather, which is the trainee's job.
- Saving may wait for keys that were typed ahead. A search that finds no room can take over a second on the largest table, so holding `f` down there holds up the screen and the save.
- The table is at most 5 m each way, and keeps the size that it was made with.
- Undo goes back as far as when the file was opened.
- Any letter outside ASCII, typed or pasted, gives the warning about Vietnamese typing until the next key. It also closes a question, as other keys do.
- A terminal with fewer than 256 colors, or with NO_COLOR set, starts with letters in place of colors.
- A file that's damaged, or whose pieces break a rule, isn't opened or changed. The options that start a new file refuse one that exists.
- Once a run has changed the layout, it keeps checking that the file holds it, and writes the file again if it's deleted. A run that only looks never writes.
- A run keeps to one rescued file, even through separate failures, and writes it again if it's deleted while needed. If somebody else changes it, protects it or puts something else in its place, that's left alone, and the run takes the first free number.
- The warning that the layout isn't saved shows even with the help open. A reason that's too long for its line loses its start.
- If the layout's own file still can't be saved at the end, the exit code is 1, and the message names the rescued file. If there's none that holds the layout, it goes to standard output.
- After a signal, such as when its window is closed, the program has 30 s to save or rescue the layout, and then exits by that signal.
