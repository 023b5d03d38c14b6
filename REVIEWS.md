# Reviews

## 2027-01-08, after `--keep-pieces` (718dfc0)
**No bug found.** There are four things below for the owner to decide.

Tried in the built program, on a real terminal:
- 40 random shoes, each with 120 random moves on the sample hide, and then carried over to the shoe with its parts shuffled and one grown and respelled with separate accents. A separate checker agreed on overlap, grades, stretch, pairs, yield, the kept pieces' places and order, and the "Kept" numbers. OTHER never changed.
- About 45 odd or bad shoe files, the longest names with 16 parts and 35 sizes, and screens down to 1 by 1.
- Layouts that were cut short, empty, edited, in the older format, reached by a link, replaced while in use or open in two runs, and a working folder that was deleted.
- Four signals, Ctrl-C and a closed window just after a change, with and without somebody else's write. The work was always in its file or a rescued one.
- Pins against Esc, `q`, the help, Tab and Vietnamese letters, and undo after a repaint that lifts pieces.
- Speed. The ticket's 260 `f` and Enter take 3.3 s. The slowest search that I could contrive takes 2.6 s on the usual table and 18 s on the largest.

### For the owner to decide
sandal.json, plain.json and linh.json are those in the ticket "Keep the pieces when a shoe is corrected".

1. **Closing the window during a long run of `f` can lose the last change, with no rescued file.** NOTES.md says that such keys hold up the save, and that a signal leaves 30 s, but not that the two together lose work. Give the sandal's mũi a tolerance of 90, trace a whole 500 by 500 cm table, mark its stretch and leave it grade C. Place a strap, and as soon as the screen says "Placed", send `1` and 150 `f` at once. Close the window. The program ends 30 s later, and the file has no pieces. When the same keys came at 30 a second, as from a held key, the strap was saved first. A piece that's placed by keys in the same burst is lost too, even on a 240 by 140 cm table if its searches are slow. Should a signal drop the keys that are waiting, and save at once?
2. **A slightly larger part can cost a trainee pieces of other parts, and nothing says which.** This is NOTES.md's open question. Carry linh.json over with the mũi's outline at ±43 mm in place of ±40. It says "Kept 4 of 6 pieces." The left mũi goes, and so does a left strap, which didn't change. The message goes at the first key. linh.json still has them all.
3. **A face can take leather far outside its part,** since only its corners have to be within 1 mm. Take the U-shaped outline `[[-20,-100],[200,-100],[200,-80],[20,-80],[20,80],[200,80],[200,100],[-20,100]]` with the face `[[-10,-90],[190,-90],[190,90],[-10,90]]`. The shoe is accepted, and the piece takes the U's hollow as well. A 2 cm square set in the hollow is refused, as "it overlaps a left U", and without the face it's placed. Should such a shoe be refused, or its face cut to the outline?
4. **A shoe file can have a part that no trainee can place.** Pieces and the hide's stretch both turn in steps of 5°. With the mũi's `stretch` at 32 and its `tolerance` at 1, the shoe is accepted, and on an empty plain.json `f` says "There's no room left for a left mũi in size 40."

Harmless: a shoe or a hide that's piped in as /dev/stdin is read, and then the program stops with "can't use the terminal: the path or the operation is invalid" and makes no file. `--shoe <(…)` works.

## 2027-01-08, a second look (b96db36)
**One bug, in the picture.** It loses no work, and the counts stay right. The four questions above are still open, and there are two more below.

Tried in the built program, on a real terminal, where the last review didn't look:
- 200 random runs of marking, with every tool, the brush, small outlines, zoom, undo and redo. A separate model agreed with every cell of each saved hide.
- 48 runs of 1,500 random keys, with odd escape codes, pastes, resizing from 1 by 1 to 300 by 100, and the file's folder coming and going. Some had names in Chinese, Hebrew, emoji and invisible characters. None panicked, and each left a layout that opens.
- Ctrl-Z and then `fg`, `bg`, `kill`, `exit` or a closed window. A terminal that takes no output, and 20 kills with SIGKILL around the last save.
- File names of 255 bytes, with a newline or not in UTF-8. Dangling and looping links, a limit on file size, a shoe given as a layout and the other way round, and a dumb terminal. Saving keeps a file's mode and owner, but parts it from its hard links. I ran as root, so I didn't try a file that can't be written for lack of permission.
- Full hides of 8,928 small tabs, 2,400 straps or 840 laces. The laces were slowest, at 4.5 s to open and 1.5 s for a slide.
- What the picture shows of thin pieces, at several zooms.

### Bug
plain.json and sandal.json are as above.

1. **A thin piece that's been placed can be missing from the picture, which shows free leather there.** It happens in colors and in letters, and depends on the row that the piece lies in.
   - *At the zoom that the program opens with.* Save this as piping.json, and run `tmp/main a.json --hide plain.json --shoe piping.json` at 80 by 24. Press Enter, `w`, Enter, `w`, Enter, `h`.

         {"name": "S", "size": 40, "smallest": 30, "largest": 44, "parts": [
           {"name": "piping", "per_foot": 1, "stretch": 90, "tolerance": 10,
            "outline": [[-150,-2],[150,-2],[150,2],[-150,2]], "faces": []}]}

     The title says "1 pair" and the status says "Under the cursor: left piping, size 40", but the hide is drawn empty. After `+` the strips are drawn. A strip that's 10 mm wide can vanish after one `-`.
   - *With README.md's sandal.* Take a 240 by 140 cm table that's all grade A, with its stretch at 30°. Press `2` and Enter, then `2`, `s` and Enter five times, and then `h`. Press `-` three times, which is what it takes to see the whole hide at 80 by 24. The panel counts six straps, each 40 by 2 cm, and none is drawn.
   - *The right answer* is that each placed piece in view shows, as even the smallest scar does at every zoom. A trainee has to see a piece to nestle another against it or to pick it up, and a trainer who looks over the whole hide takes that leather for unused.

### For the owner to decide
5. **Enter with the wrong tool throws away a traced outline, and says nothing.** On a new table, press `2`, pin the hide's edge, and press Enter. Only tool 1 makes leather, so nothing is painted, but the pins are gone, and `u` says "There's nothing to undo." Esc and `q` would have asked first. Should a fill that changes nothing keep its pins and say why?
6. **Ctrl-Z doesn't save first.** Place a piece, and press Ctrl-Z before the next second's save. The file lacks that piece for as long as the program is stopped, though README.md says that changes are saved every second. It was saved after `fg`, `kill`, `exit` and a closed window, so it takes a power cut or SIGKILL to lose it. Should suspending save?
