# The Valley Howls Back

This is a puzzle game in a web page, about getting a whole valley of huskies to sing together. You
settle a snowy valley with cabins, woods, ice and ridges, and then sound the noon siren. The nearest
dogs howl, their neighbors take it up, and you win when every dog has joined in. The page
synthesizes all of its sound: each dog starts on the note that set it off, and slides up to its own.

There are eight puzzles to solve. There is also Your Own Valley, where you can build what you like
with all sixteen dogs, and then send it to a friend or make it into a puzzle for them.

This file tells you how to [start](#start-it-and-win-first-light) and [play](#playing), what is
[proved](#what-is-proved) and what is [only tested](#what-is-only-tested), what the game's
[limits](#limits) and [rules](#the-rules) are, and where to find things in [the code](#the-code).

## Start it, and win First Light

The game is written in Stet, whose pages are experimental. You need Stet, and Node 22.15 or later.
Run this in the project's folder, and open http://127.0.0.1:8080.

    stet run

The first puzzle is First Light. The siren wakes Juniper and Juniper wakes Nova, but Aspen lives too
far away to hear her. Freya, who is waiting under the valley, needs a home.

1. Click the snow halfway between Nova and Aspen, near the top. That builds Freya's cabin.
2. Press **Sound the siren**, and listen as the howl goes round.
3. After about eleven seconds, the page says "8 of 8 joined in" and "The valley howls back!"

You can play the same game from a terminal, if Chromium is installed. This presses keys that take
the cursor to that spot, build there, sound the siren and skip to the end.

```sh
stet eval site/src/app.stet <<'END'
tab = open_tab("/"); tab.focus(css("#board"))
  for key in ("up ".repeat(5) + "right ".repeat(6) + "enter s s").words() { tab.press(key) }
    tab.texts(css(".tally, .verdict p"))
END
```

It prints what each line changed on the page, and the last line's answer is:

    ["8 of 8 joined in", "The valley howls back! Every dog joined in."]

## The words that this file uses

- A **spot** is one of the valley's hexagons, and the **cursor** outlines the one that you're on.
- A **piece** is a dog's cabin, or a spot's worth of **ground**, which is ice, woods or a ridge. The
  **tray**, under the valley, has the pieces that you can place. A **newcomer** is a dog who starts
  there.
- A dog's **threshold** is how much sound it needs before it joins in. Its **tag** is the label
  under its cabin, with its name and its threshold. A tag that says "2/3" hears 2 and needs 3.
- A **chorus** is all the howling that one sounding of the siren starts, and its time is counted in
  **beats**. The **score** is the chart of its howls, and a dog's **card** describes that dog.
- A **friend's valley** comes from Share's link, and a **friend's puzzle** from a link that its
  **maker** got from Make a puzzle. Your Own Valley and friends' valleys are **open**, which means
  that you can move everything in them.
- The **row** is the line of buttons at the top, which chooses a valley. A puzzle's **prize** is the
  green that its button turns once you've won it.
- The **save** is what the browser keeps under "progress". It has your prizes, and your **plan** for
  each valley, which is the pieces that you've placed there. A **receipt** is a separate note, under
  "opened/", that you've opened a friend's puzzle.

## Playing

- Click on the snow to place a piece, or drag it from the tray. Drag it again to move it, or choose
  the shovel to take it away.
- Point at a dog to see how far its voice gets, and who can hear it.
- Press **Sound the siren**, or S. The slider looks back through the chorus, and a click on any howl
  traces it back to the siren.
- Press **Share** for a link to the valley that's on show.
- Press **Make a puzzle**, in Your Own Valley or a friend's, to hand some of its pieces to a friend,
  who has to find places for them. Use − and + to give less ground than you marked, or a decoy.
- Pinch to zoom on a touch screen, and press ? to see the keys.

## What is proved

`stet prove` proves what follows for every valley that there could be. The proofs are about the
rules, and stop short of the page. It's only tested that the page reads maps, links and saves
correctly, applies each rule to the right valley and beat, and shows, plays and saves the answer.

### How sound travels

- A distance is the fewest steps from hexagon to hexagon.
- A sound's line is straight. It's divided into that many equal steps, and crosses the spot that
  each lands in. Where steps land between two spots, it takes the same side for all of them.
- A sound loses just what the rules below say, on the easier side. None gets through if both sides
  have a ridge.
- A howl, or the siren, arrives after exactly as many beats as the distance, and for as long as it
  lasted. No howl is heard on the beat that it starts.

### The chorus

- A dog starts only when the sound reaching it meets its threshold. Up to beat 95, a dog who hears
  that much does start, unless it's howling or resting.
- A dog never starts again until its whole howl and its full rest are over.
- Every howl names the siren or an earlier howl, and following those always ends at the siren. The
  one that it names is the loudest that was reaching the dog as it started. Of any that tie, it's
  the one that began first. Which is named if they also began together is only tested.
- A shy dog never starts unless dogs from two different cabins are reaching it at once.
- A chorus ends on just the beat that the rules below give. Working it out always finishes, and
  never panics.

### Building and winning

- A valley is won just when it has a dog, and every dog has sung as often as the valley asks. In a
  puzzle that includes every newcomer, so none can be left in the tray.
- The player's pieces stand on bare snow, one to a spot, and never exceed the supply. That holds for
  pieces from storage or a link too. Once those have been read, a piece is refused only if it would
  break one of those rules.
- The valley that's built has just the cabins and ground that were given, and the player's.
- The siren moves just when its valley lets it and the spot is free snow, and nothing else moves
  with it. A puzzle's never does, whatever the save says.

### Making a puzzle

- Every puzzle is checked by playing it: it has to win with pieces from its tray, and not win with
  nothing built. Only one that passes is ready to send. That the check plays by the same rules as
  the friend's game is only tested.
- A puzzle is refused only for the five reasons below, and for the first that applies. The last
  means that no answer was found, so a puzzle that could be won may still be refused.
- The puzzle's tray has just the marked dogs, and as much of each ground as its count. Ground whose
  count is 0 isn't in it. That marked spots are bare, and the rest of the valley is as the maker had
  it, is only tested.
- Each count starts at 0. While the valley stays the same, marking, unmarking, − and + change it
  just as the rules below say, and leave the other counts alone. − and + change no mark.

### The save, when one tab changes it at a time

- Saving one valley's pieces, siren or prize, or keeping or forgetting a puzzle, never changes
  another valley's.
- Opening a puzzle again keeps its pieces and prize, and a forgotten one has neither left.
- The list that the row's puzzles are read from has everything that has a receipt or a plan, and
  nothing else. Reading the receipts is only tested.

### Tags, cards and sounds

- A tag such as "2/3" never says that a quiet dog hears enough to join. From beat 96 tags show only
  thresholds, except a silent dog's on the final beat. That the 2 is what the dog hears while the
  chorus plays is only tested.
- On the final beat, a silent dog's tag shows the most that it heard up to beat 95. Unless that's 0,
  the slider can go back to a beat when the tag showed it.
- A dog's lists of whom it hears and reaches leave nobody out, and each loudness and delay in them
  is what a chorus would deliver. Whether it's marked as enough is only tested.
- Each howl gets one sound, on the beat that it starts, in its dog's voice and for its count of
  beats. Turning beats into seconds, and the pitch, are only tested.

### What else the compiler checks, and what it assumes

The compiler also checks that only speaker.stet uses Web Audio, and that every sound gets there
through the one function that looks at Mute. That it then stays silent is only tested.

The proofs take these numbers as given, and tests hold them to this file: the table of dogs, the
siren's loudness and length, and beat 95.

## What is only tested

`stet test --scripts` runs the tests, which also need Chromium and Python 3.10 or later. They try
examples, many of them generated, so they can miss a case. Only Chromium has been tried, and its
touches were emulated, so no test has used a real phone.

**Choruses and puzzles.** Whole choruses, with each howl's cause, match a second, plainer simulation
on generated valleys and on every valley of the game. That simulation has its own distances, lines,
losses and table of dogs, and its distances and lines are compared with the real ones for every pair
of spots. Each of the eight puzzles is won by playing it on the page, none starts out won, and each
offers what its table says.

**What the page shows.** Tests read back the count of dogs, the tags, the cards, the score, the
traces, and the reach, arrows and rings that are drawn on the valley. They check that no tag covers
another's number, that only the numbers are drawn over the cursor, and that the card and the tray
offer just the piece that's in hand. They also read the questions, the word of dinner and the
notices. While any page test runs, the `tested claim`s in game.stet check that the chorus on show
belongs to the valley on show, and that the prize agrees with the count. The cursor's colors were
checked only by eye.

**Pressing and scrolling.** Tests build and undo by mouse, by finger and by keyboard. They press
each edge of each tag, the siren's head and the spots round them, and they drag off a tag and across
one. They check that a pinch or a canceled touch changes nothing, whether it starts in the valley,
the tray or the slider. They check that the valley stays still on a scrolled page, and
test/steady.py does so as a scrollbar comes or goes. One finger is shown to have somewhere to scroll
on 45 sizes of touch screen.

**Making a puzzle.** Tests mark pieces, and press − and + by mouse, finger and keyboard, and check
that none of this changes the valley, its save or Undo. They read back the title, the count of
winning spots and each reason for having no link. For a tray of one piece, the search finds an
answer just when the plainer simulation has one. Larger trays are tested on only a few examples.
test/count.py checks that the built page stays awake while it counts and while it searches.

**Links.** A valley or a puzzle reads back from its link as it was made, and a link that's cut short
is refused. A puzzle's link is the same wherever the marked pieces stood, and however the counts
were reached, and putting those pieces back gives the maker's whole valley. test/clipboard.py checks
that a link stays on show if the browser won't copy it.

**Saving, and the row.** Whatever the player has built can be found again from a new tab. Tests read
saves that are damaged, and saves that have no sirens or receipts. They use the row on a phone, and
forget a puzzle while another tab shows it. They check that no puzzle leaves the row when tabs save
at the same moment, and test/tabs.py tries that in real tabs.

**Sound.** Tests check the pitch, the length and the beat of each sound that's sent to the speaker.
test/listen.py records the built page, and measures the pitch, the slide and the length of each kind
of voice, and the silence after Mute or Skip. Nothing checks a voice's tone or its vibrato.

## Limits

- A reload, with no link in the address, shows the valley that any tab chose last, other than a
  friend's valley. So it may not show what this tab was showing.
- Two puzzles in the row can have the same name. Puzzles titled "Lake", "Lake" and "Lake 2" give two
  "Lake 2"s.
- The search for a way to win a puzzle can miss one. It can even refuse a tray that has more ground
  than one that it accepts. A maker who knows an answer can build it, and mark that.
- A friend's valley that's put back by hand can still count as changed, and so stay in the row,
  until you press "Put it back as it was sent".
- Shortcuts go by the letter that's typed, so S does nothing on a Russian layout.
- A puzzle's link that was made by hand may be impossible to win, since the page doesn't check that
  as it opens.
- Two tabs that save within a few milliseconds can lose one of the changes, which may be a move, a
  prize or the choice of valley. Opening a puzzle's link counts as a save. A puzzle that's being
  forgotten at that moment can come back, and has to be forgotten again.
- A browser that's killed may lose the last minute of moves.
- If a pinch has zoomed the valley until it fills the screen, it takes two fingers to leave it.

## The rules

SPEC.md is a short brief, so the rules that it leaves open were decided here.

### Sound and the chorus

- Sound goes in straight lines, one step each beat. It loses 1 for a step of snow, 3 for woods and
  nothing for ice, and a ridge stops it. Its last step always costs 1. A line that runs exactly
  between spots takes the easier side.
- Sounds that arrive on the same beat add up. A favorite pitch changes only what you hear.
- A shy dog's threshold is more than any one voice can bring, and it ignores the siren.
- A howl is traced to the loudest sound that was reaching the dog as it started. A tie goes to the
  sound that began first, which is the siren if it's one of them. Of dogs who began on the same
  beat, it goes to the cabin that's further back, and then further left.
- A dog may sing again once it has rested, so a chorus can go round for ever. To end it, no howl
  starts after beat 95. On beat 96 and after, the page says "Dinner time: no new howls." beside the
  score, and tags show only thresholds.
- A chorus ends on the first beat when the siren and every howl have finished, and no sound is left,
  on that beat or a later one up to 95, for a dog who never sings. The siren doesn't count for a shy
  dog. Playback, Skip and the slider all end there.
- On that final beat, even after dinner, a silent dog's tag shows the most that reached it on one
  beat, up to beat 95.

### Winning

A puzzle is won when every dog has a cabin, and has sung as often as the puzzle asks. In an open
valley, only the dogs who live there count.

Each puzzle offers exactly these pieces, and asks for this many howls from every dog.

| Puzzle | Newcomers | Supplies | Howls |
|-|-|-|-|
| First Light | Freya | none | 1 |
| Deep Woods | Tundra, Nova | none | 1 |
| The Long Lake | Pip, Nova | none | 1 |
| The Shy Ones | Aspen, Otto | none | 1 |
| Behind the Ridge | Bruno, Freya, Nova | none | 1 |
| Too Soon | none | 2 woods | 1 |
| Ghost | Tundra, Otto, Nova | 2 ice | 1 |
| The Valley Howls Back | none | 1 woods, 1 ridge | 2 |

The siren has a loudness of 7, and lasts for 6 beats. A beat is 0.4 seconds, and these times are in
beats.

| Dog | Pitch | Joins at | Loudness | Howls for | Rests for |
|-|-|-|-|-|-|
| Bruno | D3 | 3 | 7 | 9 | 14 |
| Tundra | F3 | 2 | 7 | 9 | 16 |
| Kodiak | A3 | 4 | 7 | 9 | 14 |
| Maple | C4 | 2 | 6 | 8 | 12 |
| Juniper | D4 | 1 | 6 | 8 | 12 |
| Otto | F4 | 3 | 6 | 8 | 12 |
| Sitka | G4 | 2 | 6 | 6 | 11 |
| Freya | A4 | 1 | 6 | 6 | 11 |
| Aspen | A4 | 2 | 5 | 6 | 10 |
| Nova | C5 | 1 | 5 | 6 | 10 |
| Yuki | D5 | 3 | 5 | 6 | 10 |
| Pip | F5 | 1 | 5 | 3 | 15 |
| Cricket | G5 | 2 | 5 | 3 | 15 |
| Willow (shy) | G4 | 7 | 6 | 8 | 12 |
| Hazel (shy) | F4 | 8 | 5 | 6 | 12 |
| Ghost (shy) | C4 | 13 | 7 | 9 | 16 |

### Building

- In an open valley, the siren can be moved to free snow: drag it, or press Enter on it and again
  where it should go. That's one step to undo, and it's saved and shared. Dragged over something, it
  stays on the last free spot, and dragged out of the valley, it goes back. The shovel and Clear all
  leave it, and "Put it back as it was sent" returns it. In a puzzle it's fixed.
- Clear all asks first in an open valley, but not in a puzzle. "Put it back as it was sent" asks
  too. The question says what will go. Declining, or Escape, changes nothing, and agreeing is one
  step that can be undone.

### The pointer and the screen

- A tag counts as its dog's cabin, and the siren's head as the siren, except where another tag, a
  cabin or a dog is drawn over it. Neither covers the middle of a spot. A press that begins on one
  stays on that piece's spot until the pointer leaves the place where it was drawn, and nothing
  between the two is laid or dug. After that, and in any other drag, the spot under the pointer
  counts.
- A pinch or a canceled touch builds nothing, and doesn't end or move the chorus. While a finger
  drags a piece, the chorus plays on out of sight, and it ends when the piece is put down.
- Nothing that a pointer does in the valley or the tray moves the valley on screen. If a chorus or a
  card goes from a scrolled page, its room stays empty until the player scrolls back.
- On a touch screen that's held sideways, and in any window up to 440 pixels high, the whole valley
  fits the height. There are at least 44 pixels beside it and the tray, where one finger scrolls.
- Where cabins are too close for their names, their tags show just the numbers. The cursor's outline
  is drawn over everything but those numbers.

### The save and the row

- Every valley's pieces, siren and prize are kept in the browser.
- If any part of the save can't be read, the page opens with "Your saved game couldn't be read, so
  this is a fresh start." That stays until it's dismissed, or the player places or moves a piece or
  the siren. The old text is kept under "progress.unread".
- A friend's valley that you've changed stays in the row until you put it back as it was sent.
- A friend's puzzle is in the row, with its pieces and its prize, from when its link is opened until
  it's forgotten. Either its receipt or its plan is enough to keep it there. So the receipt keeps it
  when tabs save at the same moment, and through a fresh start, though that takes its pieces and its
  prize. Links that open together each keep their tab and their address.
- Friends' puzzles are in the order that they were opened, which is the same in every tab. One whose
  receipt can't be read comes before those whose receipts can. Each goes by its title, and a title
  that's repeated gets a number.
- "Forget this puzzle" asks first, removes it with its pieces and prize, and goes to Your Own
  Valley. So does any other tab that's showing it.

### Making a puzzle for a friend

- The maker marks cabins and ground by click, tap or Enter, and unmarks them in the same way. A drag
  marks nothing. Every dog must sing once, or twice if the maker chooses.
- A title loses its outer spaces, and is cut to 30 characters as a person would count them, so an
  emoji or an accented letter is one. A blank or invisible one is "A Friend's Puzzle".
- The friend gets the marked dogs, and a count each of ice, woods and ridge. A count starts at 0.
  Marking that ground adds one, and unmarking takes one off, but never below 0. Its + adds one while
  it's under 20, and its − takes one off. Neither changes a mark, and every marked spot is bare snow
  in the puzzle. Ground whose count is 0 isn't in the friend's tray.
- Meanwhile nothing can be built, undone or redone, but the siren can be sounded. Escape, Cancel or
  changing valleys drops the marks, the counts, the title and the choice of howls. If another tab
  moves a marked piece, it's no longer handed over, and its count goes down as if it were unmarked.
- There's a link unless nothing is marked, the whole valley doesn't win with that many howls, the
  puzzle would win with nothing built, the tray is empty, or no way to win with the tray is found.
  The page gives the first of those that applies.
- However stingy the counts, a puzzle gets a link only once the page has seen it won from its tray.
  If the marked pieces that are left don't win from where they stood, the page searches for another
  answer. For a tray of one piece it tries every spot. A larger tray has too many layouts to try, so
  it leaves out marked ground that isn't needed, and then moves one piece at a time.
- When the friend gets just one piece, the page also says how many of the puzzle's free spots win,
  unless one of the first three reasons applies.

### Links, and solving a friend's puzzle

- A puzzle's link holds the title, the howls, the tray and what's left of the valley. It says
  nothing about where the marked pieces stood, or how the counts were reached.
- A puzzle's link that's cut short anywhere after its "?" is called damaged. So is one that the page
  couldn't have written, such as one with an empty tray, or with a dog in it twice.
- A dog who's in a valley's link twice lives on the first of those spots.
- An address that has both kinds of link opens the valley, or the puzzle if the valley is damaged.
- A friend's puzzle has the rules of the eight puzzles, but no hint and no next valley. Its tray is
  in the order of Your Own Valley's. Share sends it as it stands, as a friend's valley.

## The code

The program is in site/src, and each file begins by saying what it's for. A file's tests and styles
are beside it, as x.tests and x.css. `stet run --watch` rebuilds the page as you edit them.

| What it has | Files |
|-|-|
| The rules of sound and of the chorus | grid, land, huskies, valley, chorus, outcome |
| Definitions that are just for proofs | geometry, rounding |
| Levels, and what can be built in them | level, levels, plan, progress |
| How links and maps are spelled | letters, friends_valley, friends_puzzle |
| The rules of making a puzzle | handover, offer, search |
| One press, and what it would build | aim, pointer, gesture |
| What there is to draw, say and hear | earshot, ripples, picture, prose, song |
| The state of play, and Undo | game, noon, hand, maker, spotlight, slider, keys, scroll |
| The questions before work is lost | questions |
| The browser's storage, address and audio | save, address, speaker |
| The views | app, which is the whole page, level_row, board, tray, workshop and the rest |

A `Level` is anything that can be chosen from the row, and its `kind` says which of the four sorts
it is. Its `Site` is what's fixed there and what's in the tray. A `Plan`, which the code often holds
as `layout`, is a site with the player's pieces, and a `Valley` is the finished ground that a chorus
is sung in. Only letters.stet knows the letters for pieces, and only save.stet knows about receipts.
A friend's valley has "postcard-" in its id because saves do.

The page tests press on the valley through device.tests, and share their other steps in
helpers.tests. The scripts in test/ drive the built page through test/driver.py. The spec functions,
and the plainer simulation in `howls_by_post`, look like copies of the code on purpose. Keep them
apart from what they check, or one slip would change both.

The page uses Stet's look, icons, dialog, toasts, tooltips, shortcuts and extra/undo. It leaves out
extra/zoomable and extra/gestures, because a drag there pans the picture and here it has to move a
cabin. A phone's own pinch zoom works instead. It also leaves out widgets/tabs, whose arrow keys
select as they move, and so would end the chorus and clear Undo for someone who's only looking
along the row of valleys.
