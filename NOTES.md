# Notes

## Open questions
None.

## Rules that must always hold
These hold for every shoe, with the grades, tolerances and numbers per foot that its file gives.

1. Pieces never overlap.
2. Every part of a piece lies on leather of its required grade or better, even after the hide is repainted.
3. A piece turned beyond its stretch tolerance is refused.
4. A piece that breaks none of those rules is never refused.
5. A pair counts only when it has `per_foot` lefts and as many rights of every part, in one size.
6. The piece that's said to hold back another pair really is missing from that pair.
7. A saved layout opens as it was left, with its shoe, its pieces and its true yield, whatever becomes of the shoe file. Neither saving nor rescuing ever destroys somebody else's work.
8. Esc and `q` never drop a pin without a `y`, and Enter never drops one without changing the hide.
9. After each try at saving, the work is in its own file or in the one that the screen names, or the screen says "Not rescued".
10. A printed shoe reads back as the same shoe. `--shoe` refuses one with a part that nobody could place, and nothing else does.
11. Starting a new file never changes OTHER or the shoe file.
12. A kept piece has the name, foot, size, turn and place that it had, the kept pieces stay in order, and no piece is added. One is left out only if the new shoe lacks its part or its size, or if it would break rule 1, 2 or 3.
13. The two numbers in "Kept 2 of 6 pieces." are the pieces in FILE and in OTHER.
14. No waiting keys can cost a change that the screen has shown. A signal or a closed window drops them, and the layout is saved or rescued.
15. A piece takes just the cells that its outline touches, and a face's grade applies only to those.
16. Leather that a piece takes is never drawn as free.
17. A layout that an earlier version opened still opens, with the same pieces and report.

## Other rules
- A hidden edge may take a scar, and never a hole.
- A piece must be within its tolerance of every area under it. Leather whose stretch isn't marked takes no piece.
- The screen is in English.
- A letter is the same whether its accents are written with it or after it, for a name's length, for telling two parts' names apart and for matching a kept piece to its part. Capitals differ from small letters. A name is kept as it was written.
- A face's 1 mm is measured in the size that the shoe is drawn in. The limit of 400 mm covers only a part's outline, so a face may use its 1 mm beyond that.
- A bad shoe file's message gives one problem. It counts parts, faces and corners from 0, as in `parts[1].outline[0]`.
- A tolerance that's too small for its stretch is only reported once nothing else is wrong with the shoe file.
- The side panel widens for a shoe with long names, and its list of parts scrolls to the one in hand if they don't all fit.
- "Kept 2 of 6 pieces." is red if any piece was left out, and otherwise green.
- `h` works only while placing pieces. Sliding isn't moving, so it shows the piece, as does a key that has no job.
- The built-in derby's patterns stay as they are, though three corners of a face lie up to 0.13 mm outside their outline.
- A piece takes every cell that its outline touches, so neighbors may be a few millimeters apart. Its area in the yield is the pattern's own. Percentages are rounded down.
- A hide's area includes its scars, but not its holes.
- Angles are counterclockwise from level. An unturned piece of the derby points its toe to the right, and wants the stretch at 90°, across the foot. Turning a piece end for end makes no difference to its stretch.
- An outline fills all that it goes around, even twice. Going around a part of it again the other way leaves that part out.
- Only an outline's fill warns that it would change nothing. The brush and `f` have no pins to lose, and stay silent.
- Newly traced leather is grade C. Painting a zone doesn't erase a scar.
- A piece that doesn't fit slides to the first place in that direction where it does.
- If the next pair lacks several pieces, the one that's named is the first in the shoe's order, left before right. It's for the size that's in hand. The screen's "+ 2 more" counts pieces, and not parts.
- `f` finds the leftmost place with the least turning, in steps of 5°, and turns counterclockwise if both ways are as good. It doesn't try to save good leather, which is the trainee's job.
- A search that finds no room can take about a second on the largest table, or several for the largest parts, so holding `f` down there holds up the screen. Saving goes on between those keys. A key that was carried out before a signal counts, even if the screen hadn't caught up with it.
- The table is at most 5 m each way, and keeps the size that it was made with.
- An older layout is saved in the new format once it's changed, and earlier versions of the program can't open that. They also refuse a layout that uses leather under a face but outside its part.
- Undo goes back as far as when the file was opened.
- Any letter outside ASCII, typed or pasted, gives the warning about Vietnamese typing until the next key. It also closes a question, as other keys do.
- A terminal with fewer than 256 colors, or with NO_COLOR set, starts with letters in place of colors.
- A file that's damaged, or whose pieces break a rule, isn't opened or changed. The options that start a new file refuse one that exists.
- Once a run has changed the layout, it keeps checking that the file holds it, and writes the file again if it's deleted. A run that only looks never writes.
- A run keeps to one rescued file, even through separate failures, and writes it again if it's deleted while needed. If somebody else changes it, protects it or puts something else in its place, that's left alone, and the run takes the first free number.
- The warning that the layout isn't saved shows even with the help open. A reason that's too long for its line loses its start.
- If the layout's own file still can't be saved at the end, the exit code is 1, and the message names the rescued file. If there's none that holds the layout, it goes to standard output.
- After a signal, such as when its window is closed, the program has 30 s to finish any search that's under way and to save or rescue the layout, and then exits by that signal.
