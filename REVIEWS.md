# Reviews

## 2027-01-09, at 0967b61

Spots are (column, row), counted from 0. All of this was seen in the built page, in headless
Chromium.

### Bugs, worst first

1. **Puzzle links that open at the same moment lose one another, without a word.**
   - Input: open two or three different puzzle links at once, each in its own tab, as "Open all" on
     a folder of bookmarks would. For example `?puzzle=5030-1-P-V` and `?puzzle=5031-1-P-V`, where V
     is 60 `s`, an `x` and 104 `s`.
   - Right: each tab shows its puzzle, and all are in the row. README.md says "A puzzle that you've
     been sent stays in the row until you forget it."
   - Seen: a tab ends up in Your Own Valley, and its puzzle isn't in the row. Its address is now
     just `?`, so a reload can't bring the puzzle back. That happened in 8 of 12 tries with two
     links, and 12 of 12 with three, using DevTools' `Target.createTarget`. With three calls of
     `window.open` it was 3 of 10. With 50 ms or more between links it was 0 of 36.
2. **The siren can't be dragged by its horns.**
   - Input: in Your Own Valley or a friend's, press on either red horn, and drag to free snow.
   - Right: the siren moves. README.md and How to play say to drag it, and the horns are the part
     that catches the eye.
   - Seen: it stays put, by mouse or by finger. With Ice in hand, the drag lays a line of ice
     instead. Only the legs and the hub pick it up, and four fifths of its head doesn't.
3. **Two puzzles in the row can have the same name.**
   - Input: open two different puzzles titled "Lake", and then one titled "Lake 2".
   - Right: three names that differ, which is what the numbering is for.
   - Seen: "Lake", "Lake 2" and "Lake 2", both on screen and in the buttons' labels.

### For the owner to decide

README.md names each of these gaps. Each was tried, and could hurt a player.

- **Giving more ground can take the link away.** Take a valley of snow with the siren at (0, 6),
  Bruno at (8, 3), Sitka at (6, 6), Aspen at (13, 6), and ice at (7, 3), (1, 5), (4, 5), (10, 5) and
  (1, 6). Mark all five ice. With 3 there's a link, and ice on (9, 3), (7, 4) and (1, 6) wins it.
  Press "More ice", and the page says "No way to win with this tray was found. Try giving more
  ground." Of 381 generated valleys, 4 refused a count of ice above one that they accepted.
- **A killed browser loses a prize without a word.** First Light was won, and Chromium was killed
  2 seconds later. When it opened again, the prize and Freya's cabin were gone.
- **One bad word in the save starts every valley afresh.** Changing "maple" to "mabel" did that. The
  page says so, but has no way to bring the old text back.
- **A link that was made by hand can be impossible.** `?puzzle=41-1-G-V`, which has only Ghost,
  opens like any other.

### Tried, with nothing found

- 150 generated valleys of up to 16 dogs, against a model written from README.md's rules: every
  howl, the last beat, silent dogs' tags, the verdict, and 319 traces. Also the count of winning
  spots for one ice, in those 381 valleys.
- 19 odd titles through a link and back, and links that were cut short or had something added.
- Back to a tab that had gone stale, another tab taking marked pieces away, full storage, double
  clicks, a drag that ends outside the valley, Escape in a dialog while marking, and a phone's taps.
- 200 puzzles in the row don't slow a move. Sixteen dogs at once don't clip. The longest search took
  11 seconds, with 16 dogs and 60 woods to move.

## 2027-01-09, a second look, at 2487216

This looked where the first didn't: a page that has been scrolled, other sizes of window, and what
a press lands on. All of it was seen in the built page, in headless Chromium, with emulated touches.
Each case begins with nothing saved.

### Bugs, worst first

1. **After a chorus, the valley jumps under the pointer, and the shovel takes pieces that it was
   never aimed at.**
   - Input, by finger, at 390×844: in Your Own Valley, sound the siren, skip to the end, and choose
     the shovel. Scroll until the valley is at the top of the screen. Drag level along row 9, from
     (5, 9) to (9, 9).
   - Right: Bruno and Otto go, and nothing else, as they do at 390×664.
   - Seen: the valley drops 147 pixels, or nearly eight rows, in mid-stroke. Otto stays. Bruno,
     Sitka at (8, 1), the woods at (7, 2), the ridge at (6, 3) and four ice all go, and that's saved.
     With Ice in hand, a stroke along row 10 lays ice at (8, 2). Both also go wrong at 412×839,
     412×780 and 820×1106.
   - Input, by mouse, at 1280×720: do the same as far as the shovel. Click Ghost's first howl, and
     scroll down to read its trace. Click the ice at (6, 7), moving one pixel while the button is down.
   - Right: that one ice goes.
   - Seen: so do the ice at (7, 6), (6, 5) and (7, 4), and the ridge at (6, 3). Extra pieces also go
     at 1366×768, 1366×650, 1440×790 and 1536×730, but not at 1920×950.
   - Undo brings them back, if the player notices before a reload or a change of valley.
2. **On a phone held sideways, the valley fills the screen, and one finger can't scroll off it.**
   - Input: at 844×390, in First Light or Your Own Valley, scroll down until the valley reaches the
     top of the screen. Swipe up to get to the tray and the siren's button, or down to go back.
   - Right: there's somewhere to swipe that scrolls, since the game can't be played without those.
   - Seen: the valley is 574 pixels high and runs from edge to edge, with no button in sight. No
     swipe moves the page, even from the very edge. Swipes play the game instead: one from Ghost to
     the top of the screen took Ghost out of Your Own Valley, with Undo out of reach. It's the same
     at 667×375 and 740×360. Two fingers do scroll, but nothing on the page says so.
3. **A press on a dog's tag goes to the spot in front of it.** This is like the siren's horns above,
   but it's every dog, and it needs no drag.
   - Input: in First Light, sound the siren and skip to the end. At 390×844, tap the name "Nova".
   - Right: Nova's howl is traced. The page says "Click a howl, or a dog, to trace it back to the
     siren."
   - Seen: Freya's cabin is built at (3, 3), and the chorus is gone. By mouse at 1366×768, the
     middle of a name works, but a click on Aspen's number builds Freya's cabin at (10, 3).
   - While making a puzzle in Your Own Valley, a click on a dog's number marked that dog in 0 of 16
     tries by mouse, and a tap on its name in 0 of 14 by finger. Some mark another piece: Ghost's
     "13" marks the ice at (8, 6).
4. **A reload leaves the friend's puzzle that was chosen, if another tab has changed valleys.**
   - Input: choose a friend's puzzle from the row. In a second tab, choose Ghost. Reload the first.
   - Right: README.md says "One that's chosen from the row is still on show after a reload."
   - Seen: Ghost is on show. Nothing is lost, so the owner may prefer to change that sentence.

### For the owner to decide

- **A friend's valley that's put back by hand still counts as changed.** With Nova at (2, 0) and
  Freya at (4, 0), drag Nova away and back again. "Put it back as it was sent" is enabled, and the
  valley stays in the row.
- **S doesn't sound the siren on a Russian layout,** where that key types "ы". Caps Lock is fine.
- **README.md says that no real phone has been tried.** Bugs 1 to 3 are all at their worst on one.

### Tried, with nothing found

- "?" or the right button in mid-drag, a drag after Select All, and S, M and Ctrl+Z while Share or
  How to play is open. Undoing Clear all from 300 steps later.
- Escape while a title is being composed in an input method, and half of a surrogate pair in one.
- Bad percent escapes in a link, other parameters before it, and the page at /index.html.
- Storage that's blocked, a clipboard that refuses, forced colors, and widths from 320 to 2560.
- The stories of First Light, The Long Lake, Too Soon and the last puzzle, against their choruses.
- With 200 changed friends' valleys, a move takes under 0.1 seconds. With 16 dogs singing, a beat
  takes 0.41 seconds, or 0.44 on a processor that's four times slower.
