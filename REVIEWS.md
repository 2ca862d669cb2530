# Reviews

## 2027-01-09, at 0967b61

Spots are (column, row), counted from 0. All of this was seen in the built page, in headless
Chromium.

### Bugs, worst first

1. **Puzzle links that open at the same moment lose one another, without a word.**
   - Input: open two or three different puzzle links at once, each in its own tab, as "Open all" on
     a folder of bookmarks would. For example `?puzzle=5030-1-P-V` and `?puzzle=5031-1-P-V`, where V
     is 60 `s`, an `x` and 104 `s`.
   - Right: each tab shows its puzzle, and all are in the row. README.md says "A puzzle that you've
     been sent stays in the row until you forget it."
   - Seen: a tab ends up in Your Own Valley, and its puzzle isn't in the row. Its address is now
     just `?`, so a reload can't bring the puzzle back. That happened in 8 of 12 tries with two
     links, and 12 of 12 with three, using DevTools' `Target.createTarget`. With three calls of
     `window.open` it was 3 of 10. With 50 ms or more between links it was 0 of 36.
2. **The siren can't be dragged by its horns.**
   - Input: in Your Own Valley or a friend's, press on either red horn, and drag to free snow.
   - Right: the siren moves. README.md and How to play say to drag it, and the horns are the part
     that catches the eye.
   - Seen: it stays put, by mouse or by finger. With Ice in hand, the drag lays a line of ice
     instead. Only the legs and the hub pick it up, and four fifths of its head doesn't.
3. **Two puzzles in the row can have the same name.**
   - Input: open two different puzzles titled "Lake", and then one titled "Lake 2".
   - Right: three names that differ, which is what the numbering is for.
   - Seen: "Lake", "Lake 2" and "Lake 2", both on screen and in the buttons' labels.

### For the owner to decide

README.md names each of these gaps. Each was tried, and could hurt a player.

- **Giving more ground can take the link away.** Take a valley of snow with the siren at (0, 6),
  Bruno at (8, 3), Sitka at (6, 6), Aspen at (13, 6), and ice at (7, 3), (1, 5), (4, 5), (10, 5) and
  (1, 6). Mark all five ice. With 3 there's a link, and ice on (9, 3), (7, 4) and (1, 6) wins it.
  Press "More ice", and the page says "No way to win with this tray was found. Try giving more
  ground." Of 381 generated valleys, 4 refused a count of ice above one that they accepted.
- **A killed browser loses a prize without a word.** First Light was won, and Chromium was killed
  2 seconds later. When it opened again, the prize and Freya's cabin were gone.
- **One bad word in the save starts every valley afresh.** Changing "maple" to "mabel" did that. The
  page says so, but has no way to bring the old text back.
- **A link that was made by hand can be impossible.** `?puzzle=41-1-G-V`, which has only Ghost,
  opens like any other.

### Tried, with nothing found

- 150 generated valleys of up to 16 dogs, against a model written from README.md's rules: every
  howl, the last beat, silent dogs' tags, the verdict, and 319 traces. Also the count of winning
  spots for one ice, in those 381 valleys.
- 19 odd titles through a link and back, and links that were cut short or had something added.
- Back to a tab that had gone stale, another tab taking marked pieces away, full storage, double
  clicks, a drag that ends outside the valley, Escape in a dialog while marking, and a phone's taps.
- 200 puzzles in the row don't slow a move. Sixteen dogs at once don't clip. The longest search took
  11 seconds, with 16 dogs and 60 woods to move.
