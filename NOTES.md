# Notes

## Rules that must always hold
These hold for every shoe, with the grades, tolerances and numbers per foot that its file gives.

1. A piece takes just the cells that its outline touches, and pieces never overlap.
2. Each cell that a piece takes is leather of the grade that it needs there or better, even after the hide is repainted.
3. A piece turned beyond its stretch tolerance is refused.
4. A piece that breaks none of those rules is never refused.
5. A pair counts only when it has `per_foot` lefts and as many rights of every part, in one size. The piece that's said to hold back another pair really is missing from it.
6. No work is lost. After each try at saving, it's in its own file or in the one that the screen names, or the screen says "Not rescued". No waiting keys can cost a change that the screen has shown, even at a signal or a closed window. Neither saving nor rescuing destroys somebody else's work. A saved layout opens as it was left, with its shoe, its pieces and its true yield, whatever becomes of the shoe file.
7. A layout that an earlier version opened still opens, with the same pieces and report.
8. Esc and `q` never drop a pin without a `y`, and Enter never drops one without changing the hide.
9. A printed shoe reads back as the same shoe. `--shoe` refuses one with a part that nobody could place, and nothing else does.
10. Starting a new file never changes OTHER or the shoe file.
11. Kept pieces have the name, foot, size, turn, place and order that they had, and none is added. One is left out only if the new shoe lacks its part or its size, or if it would break rule 1, 2 or 3. The two numbers in "Kept 2 of 6 pieces." are the pieces in FILE and in OTHER.
12. Leather that a piece takes is never drawn as free.

## Other rules
These are the ones that neither SPEC.md nor README.md gives.

**Shoe files**
- A letter is the same whether its accents are written with it or after it, for a name's length, for telling two parts' names apart and for matching a kept piece to its part. Capitals differ from small letters. A name is kept as it was written.
- A face's 1 mm is measured in the size that the shoe is drawn in. The limit of 400 mm covers only a part's outline, so a face may use its 1 mm beyond that.
- A bad shoe file's message gives one problem, and that's a tolerance that's too small for its stretch only once nothing else is wrong.

**Marking**
- The table keeps the size that it was made with. A hide's area includes its scars, but not its holes.
- An outline fills all that it goes around, even twice. Going around a part of it again the other way leaves that part out.
- The brush and `f` give no warning when they change nothing, since they have no pins to lose.

**Placing**
- An unturned piece of the derby points its toe to the right, and wants the stretch at 90°, across the foot. Turning a piece end for end makes no difference to its stretch.
- The piece that's named as holding back a pair is for the size that's in hand, and a part's left comes before its right. The screen's "+ 2 more" counts pieces, and not parts.
- `f` turns counterclockwise if both ways are as good. It doesn't try to save good leather, which is the trainee's job.
- A search that finds no room can take about a second on the largest table, or several for the largest parts, so holding `f` down there holds up the screen.
- `h` works only while placing pieces. Sliding isn't moving, so it shows the piece, as does a key that has no job.

**The screen**
- The screen is in English. A terminal with fewer than 256 colors, or with NO_COLOR set, starts with letters in place of colors.
- The side panel widens for a shoe with long names, and its list of parts scrolls to the one in hand if they don't all fit.
- "Kept 2 of 6 pieces." is red if any piece was left out, and otherwise green.
- Any letter outside ASCII, typed or pasted, gives the warning about Vietnamese typing until the next key. It also closes a question, as other keys do.
- The warning that the layout isn't saved shows even with the help open. A reason that's too long for its line loses its start.
- Undo goes back as far as when the file was opened.

**Files**
- A file that's damaged, or whose pieces break a rule, isn't opened or changed. The options that start a new file refuse one that exists.
- An older layout is saved in the new format once it's changed, and earlier versions of the program can't open that. They also refuse a layout that uses leather under a face but outside its part.
- Once a run has changed the layout, it keeps checking that the file holds it, and writes the file again if it's deleted. A run that only looks never writes.
- A run keeps to one rescued file, even through separate failures, and writes it again if it's deleted while needed. If somebody else changes it, protects it or puts something else in its place, that's left alone, and the run takes the first free number.
- If the layout's own file still can't be saved at the end, the exit code is 1, and the message names the rescued file. If there's none that holds the layout, it goes to standard output.
- After a signal and its last save, the program exits by that signal. A key that was carried out before the signal counts, even if the screen hadn't caught up with it.
