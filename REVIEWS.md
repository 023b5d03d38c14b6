# Reviews

## 2027-01-08, after `--keep-pieces` (718dfc0)
**No bug found.** There are four things below for the owner to decide.

Tried in the built program, on a real terminal:
- 40 random shoes, each with 120 random moves on the sample hide, and then carried over to the shoe with its parts shuffled and one grown and respelled with separate accents. A separate checker agreed on overlap, grades, stretch, pairs, yield, the kept pieces' places and order, and the "Kept" numbers. OTHER never changed.
- About 45 odd or bad shoe files, the longest names with 16 parts and 35 sizes, and screens down to 1 by 1.
- Layouts that were cut short, empty, edited, in the older format, reached by a link, replaced while in use or open in two runs, and a working folder that was deleted.
- Four signals, Ctrl-C and a closed window just after a change, with and without somebody else's write. The work was always in its file or a rescued one.
- Pins against Esc, `q`, the help, Tab and Vietnamese letters, and undo after a repaint that lifts pieces.
- Speed. The ticket's 260 `f` and Enter take 3.3 s. The slowest search that I could contrive takes 2.6 s on the usual table and 18 s on the largest.

### For the owner to decide
sandal.json, plain.json and linh.json are those in the ticket "Keep the pieces when a shoe is corrected".

1. **Closing the window during a long run of `f` can lose the last change, with no rescued file.** NOTES.md says that such keys hold up the save, and that a signal leaves 30 s, but not that the two together lose work. Give the sandal's mũi a tolerance of 90, trace a whole 500 by 500 cm table, mark its stretch and leave it grade C. Place a strap, and as soon as the screen says "Placed", send `1` and 150 `f` at once. Close the window. The program ends 30 s later, and the file has no pieces. When the same keys came at 30 a second, as from a held key, the strap was saved first. A piece that's placed by keys in the same burst is lost too, even on a 240 by 140 cm table if its searches are slow. Should a signal drop the keys that are waiting, and save at once?
2. **A slightly larger part can cost a trainee pieces of other parts, and nothing says which.** This is NOTES.md's open question. Carry linh.json over with the mũi's outline at ±43 mm in place of ±40. It says "Kept 4 of 6 pieces." The left mũi goes, and so does a left strap, which didn't change. The message goes at the first key. linh.json still has them all.
3. **A face can take leather far outside its part,** since only its corners have to be within 1 mm. Take the U-shaped outline `[[-20,-100],[200,-100],[200,-80],[20,-80],[20,80],[200,80],[200,100],[-20,100]]` with the face `[[-10,-90],[190,-90],[190,90],[-10,90]]`. The shoe is accepted, and the piece takes the U's hollow as well. A 2 cm square set in the hollow is refused, as "it overlaps a left U", and without the face it's placed. Should such a shoe be refused, or its face cut to the outline?
4. **A shoe file can have a part that no trainee can place.** Pieces and the hide's stretch both turn in steps of 5°. With the mũi's `stretch` at 32 and its `tolerance` at 1, the shoe is accepted, and on an empty plain.json `f` says "There's no room left for a left mũi in size 40."

Harmless: a shoe or a hide that's piped in as /dev/stdin is read, and then the program stops with "can't use the terminal: the path or the operation is invalid" and makes no file. `--shoe <(…)` works.
