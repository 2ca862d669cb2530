#!/usr/bin/env python3
"""Has the built page count spots and look for answers in Chromium, and checks that it stays awake."""
import sys

sys.dont_write_bytecode = True
import listen

# Marks the piece that's this many spots right of the siren, and keeps a timer going until the count
# appears. It gives the words, the timer's turns, and three times in milliseconds.
MARK_AND_WAIT = """
async steps => {
  const pause = () => new Promise(done => setTimeout(done, 5))
  const board = document.querySelector("#board")
  const type = key => board.dispatchEvent(new KeyboardEvent("keydown", { key, bubbles: true }))
  const words = () => document.querySelector(".odds")?.innerText ?? ""
  press("Make a puzzle")
  await pause()
  for (let step = 0; step <= steps; step++) type("ArrowRight")
  await pause()
  const pressed = performance.now()
  type("Enter")
  await pause()
  const started = performance.now()
  let last = started, longest = 0, turns = 0
  while (words().startsWith("Counting") && last - started < 50000) {
    await pause()
    longest = Math.max(longest, performance.now() - last)
    last = performance.now()
    turns++
  }
  return [words(), turns, started - pressed, last - started, longest]
}
"""

# Marks every spot that has one of these letters, takes the ice down to this count, and keeps a timer
# going until the search ends. It gives the words, the timer's turns, and three times.
SKIMP_AND_WAIT = """
async (valley, letters, ice) => {
  const pause = () => new Promise(done => setTimeout(done, 5))
  const board = document.querySelector("#board")
  const type = key => board.dispatchEvent(new KeyboardEvent("keydown", { key, bubbles: true }))
  const words = () => document.querySelector(".offer p").textContent
  press("Make a puzzle")
  await pause()
  for (let row = 0; row < 11; row++) {
    for (let step = 0; step < 15; step++) type("ArrowLeft")
    for (const letter of valley.slice(15 * row, 15 * row + 15)) {
      if (letters.includes(letter)) type("Enter")
      type("ArrowRight")
    }
    type("ArrowDown")
  }
  await pause()
  let pressed
  while (document.querySelector(".supply .left").textContent != "×" + ice) {
    pressed = performance.now()
    press("Less ice")
    await pause()
  }
  const started = performance.now()
  let last = started, longest = 0, turns = 0
  while (words().startsWith("Looking") && last - started < 50000) {
    await pause()
    longest = Math.max(longest, performance.now() - last)
    last = performance.now()
    turns++
  }
  return [words(), turns, started - pressed, last - started, longest]
}
"""

# The chorus goes round until dinner, which makes each layout slow to try.
ICY_ROWS = ["xYiiiPiiiCiiiiN", "", "FiiiiKiiiWiiiiB", "", "OiiiiGiiiHiiiiT", "", "MiiiiJiiiSiiiiA"]


def count(tab, valley, steps):
    tab.open(valley)
    words, turns, *times = tab.run(f"({MARK_AND_WAIT})({steps})")
    print(words, "The mark took %d ms, the count %d ms, and its longest freeze %d ms." % tuple(times))
    assert turns >= 10, turns
    return words


def the_most_spots_are_counted_with_every_dog_singing(tab):
    # The dogs are in a huddle round the siren, and there's nothing else but snow.
    rows = ["", "", "", "sssssPCNFs", "sssssKWGBO", "ssssssxYHT", "ssssssMJSA"]
    words = count(tab, "".join(row.ljust(15, "s") for row in rows), 1)
    assert words.endswith(" of 149 spots win."), words


def so_are_those_beside_a_lake_that_carries_every_voice(tab):
    words = count(tab, "".join(row.ljust(15, "i") for row in ICY_ROWS), 1)
    assert words.endswith(" of 61 spots win."), words


def search(tab, letters, ice):
    valley = "".join(row.ljust(15, "i") for row in ICY_ROWS).ljust(165, "i")
    tab.open(valley)
    words, turns, *times = tab.run(f"({SKIMP_AND_WAIT})({valley!r}, {letters!r}, {ice})")
    print(words, "The press took %d ms, the search %d ms, and its longest freeze %d ms." % tuple(times))
    assert turns >= 10, turns
    return words


def an_answer_is_found_with_every_piece_marked_and_no_ice_given(tab):
    words = search(tab, "iBTKMJOSFANYPCWHG", 0)
    assert words == "The link is ready.", words


def and_with_two_ice_for_a_whole_lake(tab):
    words = search(tab, "i", 2)
    assert words == "The link is ready.", words


listen.main([
    the_most_spots_are_counted_with_every_dog_singing,
    so_are_those_beside_a_lake_that_carries_every_voice,
    an_answer_is_found_with_every_piece_marked_and_no_ice_given,
    and_with_two_ice_for_a_whole_lake,
])
