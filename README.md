# The Valley Howls Back

A puzzle in a web page. You settle a snowy valley with cabins, woods, ice and ridges, and then sound
the noon siren. The nearest huskies howl, their neighbors take it up, and you win when every dog
has joined in. There are eight puzzles, and an open valley with all sixteen dogs, where you can make
puzzles for your friends. All of the sound is synthesized: each dog starts on the note that set it
off, and slides up to its own.

It's written in Stet, whose pages are experimental. It has only been tried in Chromium.

    stet run --watch    # serves it at http://127.0.0.1:8080
    stet test --scripts # needs Node 22.15 or later, Python 3.10 or later, and Chromium
    stet prove

## Playing

- Click on the snow to place a piece, or drag it from the tray. Drag it again to move it.
- Point at a dog to see how far its voice gets, and who can hear it. Where cabins are too close for
  their names, their tags show just the numbers.
- **Sound the siren**, or press S. The slider looks back through the chorus. Click any howl to trace
  it back to the siren.
- Pinch to zoom. A pinch or a canceled touch builds nothing, and leaves the chorus as it was. While
  a finger drags a piece, the chorus plays on out of sight, and it ends when the piece is put down.
- Your valleys are kept in the browser, and Share makes a link to one. A friend's valley that you've
  changed stays in the row at the top, until you put it back as it was sent.
- **Make a puzzle**, in Your Own Valley or a friend's, hands some of its pieces over to a friend, who
  has to find places for them. Use − and + to give less ground than you marked, or a decoy. A puzzle
  that you've been sent stays in the row until you forget it.
- Press ? for the keys. The cursor's outline is drawn over everything but the tags' numbers.

## The rules

The brief leaves these open, so they were decided here.

- The valley is a grid of hexagons. Sound goes in straight lines, one step each beat. It loses 1 for
  a step of snow, 3 for woods and nothing for ice, and a ridge stops it. Its last step always costs
  1. A line that runs exactly between spots takes the easier side.
- Sounds that arrive on the same beat add up. A favorite pitch changes only what you hear.
- A howl is traced to the loudest sound that was reaching the dog as it started. A tie goes to the
  sound that began first, which is the siren if it's one of them. Of dogs who began on the same
  beat, it goes to the cabin that's further back, and then further left.
- A shy dog's threshold is more than any one voice can bring, and it ignores the siren.
- A dog may sing again once it has rested, so a chorus can go round for ever. To end it, no howl
  starts after beat 95. On beat 96 and after, the page says "Dinner time: no new howls." beside the
  score, and tags show only thresholds.
- A chorus ends on the first beat when the siren and every howl have finished, and no sound is left,
  on that beat or a later one up to 95, for a dog who never sings. The siren doesn't count for a shy
  dog. Playback, Skip and the slider all end there.
- On that final beat, even after dinner, a silent dog's tag shows the most that reached it on one
  beat, up to beat 95.
- A puzzle is won when every dog has a cabin and has sung, or in the last one has sung twice. In an
  open valley, only the dogs who live there count.
- Clear all asks first in Your Own Valley and in a friend's, and so does "Put it back as it was
  sent". The question says what will go. Declining, or Escape, changes nothing, and agreeing is one
  step that can be undone. Puzzles don't ask.
- In Your Own Valley and a friend's, the siren can be moved to free snow: drag it, or press Enter on
  it and again where it should go. That's one step to undo, and it's saved and shared. Dragged over
  something, it stays on the last free spot, and dragged out of the valley, it goes back. The shovel
  and Clear all leave it, and "Put it back as it was sent" returns it. In a puzzle it's fixed.
- A tag counts as its dog's cabin, and the siren's head as the siren, except where another tag, a
  cabin or a dog is drawn over it. Neither covers the middle of a spot. A press that begins on one
  stays on that piece's spot until the pointer leaves the place where it was drawn. After that, and
  in any other drag, the spot under the pointer counts.
- Nothing that a pointer does in the valley or the tray moves the valley on screen. If a chorus or a
  card goes from a scrolled page, its room stays empty until the player scrolls back.
- On a touch screen that's held sideways, and in any window up to 440 pixels high, the whole valley
  fits the height. There are at least 44 pixels beside it and the tray, where one finger scrolls.
- If any part of the save can't be read, the page opens with "Your saved game couldn't be read, so
  this is a fresh start." That stays until it's dismissed, or the player places or moves a piece or
  the siren. The old text is kept under "progress.unread". Friends' puzzles that have receipts stay
  in the row, without their pieces or prizes.
- A browser that's killed may lose the last minute of moves.
- **Two tabs that save within a few milliseconds can lose one of the changes:** a move, a prize or
  the choice of valley. Opening a puzzle's link counts as a save. The puzzle itself isn't lost that
  way, since it also gets a receipt of its own, under "opened/". But one that's being forgotten at
  that moment can come back, and has to be forgotten again.

Each puzzle offers exactly these pieces, and asks for this many howls from every dog.

| Puzzle | Newcomers | Supplies | Howls |
|-|-|-|-|
| First Light | Freya | none | 1 |
| Deep Woods | Tundra, Nova | none | 1 |
| The Long Lake | Pip, Nova | none | 1 |
| The Shy Ones | Aspen, Otto | none | 1 |
| Behind the Ridge | Bruno, Freya, Nova | none | 1 |
| Too Soon | none | 2 woods | 1 |
| Ghost | Tundra, Otto, Nova | 2 ice | 1 |
| The Valley Howls Back | none | 1 woods, 1 ridge | 2 |

The siren has a loudness of 7, and lasts for 6 beats. A beat is 0.4 seconds, and these times are in
beats.

| Dog | Pitch | Joins at | Loudness | Howls for | Rests for |
|-|-|-|-|-|-|
| Bruno | D3 | 3 | 7 | 9 | 14 |
| Tundra | F3 | 2 | 7 | 9 | 16 |
| Kodiak | A3 | 4 | 7 | 9 | 14 |
| Maple | C4 | 2 | 6 | 8 | 12 |
| Juniper | D4 | 1 | 6 | 8 | 12 |
| Otto | F4 | 3 | 6 | 8 | 12 |
| Sitka | G4 | 2 | 6 | 6 | 11 |
| Freya | A4 | 1 | 6 | 6 | 11 |
| Aspen | A4 | 2 | 5 | 6 | 10 |
| Nova | C5 | 1 | 5 | 6 | 10 |
| Yuki | D5 | 3 | 5 | 6 | 10 |
| Pip | F5 | 1 | 5 | 3 | 15 |
| Cricket | G5 | 2 | 5 | 3 | 15 |
| Willow (shy) | G4 | 7 | 6 | 8 | 12 |
| Hazel (shy) | F4 | 8 | 5 | 6 | 12 |
| Ghost (shy) | C4 | 13 | 7 | 9 | 16 |

### Puzzles for friends

Making one:

- The maker marks cabins and ground by click, tap or Enter, and unmarks them in the same way. A drag
  marks nothing. Every dog must sing once, or twice if the maker chooses.
- A title loses its outer spaces, and is cut to 30 characters as a person would count them, so an
  emoji or an accented letter is one. A blank or invisible one is "A Friend's Puzzle".
- The friend gets the marked dogs, and a count each of ice, woods and ridge. A count starts at 0.
  Marking that ground adds one, and unmarking takes one off, but never below 0. Its + adds one while
  it's under 20, and its − takes one off. Neither changes a mark, and every marked spot is bare snow
  in the puzzle. Ground whose count is 0 isn't in the friend's tray.
- Meanwhile nothing can be built, undone or redone, but the siren can be sounded. Escape, Cancel or
  changing valleys drops the marks, the counts, the title and the choice of howls. If another tab
  moves a marked piece, it's no longer handed over, and its count goes down as if it were unmarked.
- There's a link unless nothing is marked, the whole valley doesn't win with that many howls, the
  puzzle would win with nothing built, the tray is empty, or no way to win with the tray is found.
  The page gives the first of those that applies.
- **However stingy the counts, a puzzle gets a link only once the page has seen it won from its
  tray.** If the marked pieces that are left don't win from where they stood, the page looks for
  another answer. For a tray of one piece it tries every spot. A larger tray has too many layouts to
  try, so it leaves out marked ground that isn't needed, and then moves one piece at a time. That can
  miss an answer. A maker who knows one can build it, and mark that.
- When the friend gets just one piece, the page also says how many of the puzzle's free spots win,
  unless one of the first three reasons applies.

The link:

- It holds the title, the howls, the tray and what's left of the valley, and nothing about where the
  marked pieces stood, or how the counts were reached.
- One that's cut short anywhere after its "?" is called damaged. So is one that the page couldn't
  have written, such as one with an empty tray, or with a dog in it twice.
- **A link that was made by hand may be impossible to win.** The page doesn't check that as it opens.

Solving one:

- It has the rules of the eight puzzles, but no hint and no next valley. Its tray is in the order of
  Your Own Valley's. Share sends it as it stands, as a friend's valley.
- Once opened, it's in the row under its title, with its pieces and its prize. Those that share a
  title are numbered. One that's chosen from the row is still on show after a reload.
- Links that open at the same moment each keep their tab and their address, and all join the row, in
  the same order in every tab.
- "Forget this puzzle" asks first, removes it with its pieces and prize, and goes to Your Own Valley.
  So does any other tab that's showing it.

### Proved, for every valley

The proofs are about the rules, and stop short of the page. It's only tested that the page reads
maps, links and saves correctly, applies each rule to the right valley and beat, and shows, plays
and saves the answer.

How sound travels:

- A distance is the fewest steps from hexagon to hexagon.
- A sound's line is straight. It's divided into that many equal steps, and crosses the spot that
  each lands in. Where steps land between two spots, it takes the same side for all of them.
- A sound loses just what the rules above say, on the easier side. None gets through if both sides
  have a ridge.
- A howl, or the siren, arrives after exactly as many beats as the distance, and for as long as it
  lasted. No howl is heard on the beat that it starts.

The chorus:

- A dog starts only when the sound reaching it meets its threshold. Up to beat 95, a dog who hears
  that much does start, unless it's howling or resting.
- A dog never starts again until its whole howl and its full rest are over.
- Every howl names the siren or an earlier howl, and following those always ends at the siren. The
  one that it names is the loudest that was reaching the dog as it started. Of any that tie, it's
  the one that began first. Which is named if they also began together is only tested.
- A shy dog never starts unless dogs from two different cabins are reaching it at once.
- A chorus ends on just the beat that the rules above give. Working it out always finishes, and
  never panics.

The game:

- A level is won just when it has a dog, and every dog has sung as often as the level asks. In a
  puzzle that includes every newcomer, so none can be left in the tray.
- The player's pieces stand on bare snow, one to a spot, and never exceed the supply. That holds for
  pieces from storage or a link too. Once those have been read, a piece is refused only if it would
  break one of those rules.
- The valley that's built has just the level's cabins and ground, and the player's.
- The siren moves just when its valley lets it and the spot is free snow, and nothing else moves
  with it. A puzzle's never does, whatever the save says.

Puzzles for friends:

- Every puzzle is checked by playing it: it has to win with pieces from its tray, and not win with
  nothing built. Only one that passes is ready to send. That the check plays by the same rules as
  the friend's game is only tested.
- A puzzle is refused only for the five reasons above, and for the first that applies. The last
  means that no answer was found, so a puzzle that could be won may still be refused.
- The puzzle's tray has just the marked dogs, and as much of each ground as its count. Ground whose
  count is 0 isn't in it. That marked spots are bare, and the rest of the valley is as the maker had
  it, is only tested.
- Each count starts at 0. While the valley stays the same, marking, unmarking, − and + change it
  just as the rules above say, and leave the other counts alone. − and + change no mark.

The save, when one tab changes it at a time:

- Saving one valley's pieces, siren or prize, or keeping or forgetting a puzzle, leaves every other
  valley's as they were.
- Opening a puzzle again keeps its pieces and prize, and a forgotten one has neither left.

Tags, cards and sounds:

- A tag such as "2/3" never says that a quiet dog hears enough to join. From beat 96 tags show only
  thresholds, except a silent dog's on the final beat. That the 2 is what the dog hears while the
  chorus plays is only tested.
- On the final beat, a silent dog's tag shows the most that it heard up to beat 95. Unless that's 0,
  the slider can go back to a beat when the tag showed it.
- A dog's lists of whom it hears and reaches leave nobody out, and each loudness and delay in them
  is what a chorus would deliver. Whether it's marked as enough is only tested.
- Each howl gets one sound, on the beat that it starts, in its dog's voice and for its count of
  beats. Turning beats into seconds, and the pitch, are only tested.

The compiler also checks that only speaker.stet uses Web Audio, and that every sound gets there
through the one function that looks at Mute. That it then stays silent is only tested.

The proofs take these numbers as given, and tests hold them to this page: the table of dogs, the
siren's loudness and length, and beat 95.

### Only tested

- Whole choruses, with each howl's cause, match a second, plainer simulation on generated valleys
  and on every level. It has its own distances, lines, losses and table of dogs. Its distances and
  lines are compared with the real ones for every pair of spots.
- Each puzzle can be won, by playing it on the page, and none starts out won. Its newcomers,
  supplies and howls are those in the table above.
- The chorus on show belongs to the valley on show, and the prize agrees with the tally. These are
  the `tested claim`s in game.stet.
- What the page shows: the tally, the tags, the cards, the reach, the arrows, the rings, the score
  and the traces.
- No tag covers another's number, and the card and the tray offer just the piece that's in hand.
- Dragging, touch, the keyboard, Undo, saving, two tabs at once, and links. Whatever the player has
  built can be found again from a new tab.
- A puzzle reads back from its link as it was made, and the link is the same wherever the marked
  pieces stood. Putting those back gives the maker's whole valley. A link that's cut short is refused.
- Marking, and that it changes nothing. The reasons for no link, the title, and the count of spots.
  test/count.py checks that the built page stays awake while it counts, and while it searches.
- The − and + by mouse, touch and keyboard, and on a phone. They leave the valley, its save and Undo
  alone, the link is the same however the counts were reached, and the counts go with the marks.
- The search finds an answer for a tray of one piece just when the plainer simulation has one. For
  larger trays, it's tested on a few examples.
- The row of friends' puzzles, on a phone too, and forgetting one while another tab shows it.
- No puzzle leaves the row when tabs save at the same moment. test/tabs.py tries that in real tabs.
- Older saves open as they did: from before the siren could move, and before puzzles had receipts.
- A pinch or a canceled touch changes nothing, whether it starts in the valley, the tray or the
  slider. These are Chromium's emulated touches, and no real phone has been tried.
- What a press lands on: each edge of each tag, the siren's head, the middles of the spots round
  them, and drags that leave a tag or cross one.
- The valley stays where it is on a scrolled page, and test/steady.py checks that it does when a
  scrollbar comes or goes.
- One finger has somewhere to scroll on 45 sizes of touch screen. That's without a pinch's zoom: if
  the valley has been zoomed to fill the screen, it takes two fingers to leave it.
- The questions before clearing, the word of dinner, and the notice of a save that can't be read.
- Nothing but the tags' numbers is drawn over the cursor. Its colors were checked only by eye.
- The pitch, the length and the beat of each sound that's sent to the speaker.
- What comes out of it. test/listen.py records the built page in Chromium, and measures the pitch,
  the slide and the length of each kind of voice, and the silence after Mute or Skip. Nothing checks
  a voice's tone or its vibrato.

## The code

It's all in site/src.

| | |
|-|-|
| The rules | grid, land, huskies, valley, chorus, outcome, plan, handover, offer |
| Just for proofs | geometry, rounding |
| Other plain logic | level, levels, gesture, earshot, ripples, song, postcard, dare, search, progress, picture, prose |
| State | game, noon, hand, aim, maker, slider, spotlight, keys, scroll, receipts |
| Sound | speaker |
| Views | app, and the rest |

The page uses Stet's look, icons, dialog, toasts, tooltips, shortcuts and extra/undo. It leaves out
extra/zoomable and extra/gestures, because a drag there pans the picture and here it has to move a
cabin. A phone's own pinch zoom works instead. It also leaves out widgets/tabs, whose arrow keys
select as they move, and so would end the chorus and clear Undo for someone who's only looking
along the row of valleys.
