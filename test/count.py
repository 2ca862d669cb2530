#!/usr/bin/env python3
"""Has the built page count spots and look for answers in Chromium, and checks that it stays awake."""
import sys

sys.dont_write_bytecode = True
import driver

# `timed` does a step, and keeps a timer going for as long as the words in `selector` begin with
# `busy`. It gives the last words, the timer's turns, and three times in milliseconds.
TOOLS = """
const pause = () => new Promise(done => setTimeout(done, 5))
const board = document.querySelector("#board")
const type = key => board.dispatchEvent(new KeyboardEvent("keydown", { key, bubbles: true }))
const timed = async (step, selector, busy) => {
  const words = () => document.querySelector(selector)?.textContent ?? ""
  const pressed = performance.now()
  step()
  await pause()
  const started = performance.now()
  let last = started, longest = 0, turns = 0
  while (words().startsWith(busy) && last - started < 50000) {
    await pause()
    longest = Math.max(longest, performance.now() - last)
    last = performance.now()
    turns++
  }
  return [words(), turns, started - pressed, last - started, longest]
}
"""

# Marks the piece that's just right of the siren, which starts the count.
MARK = """
async () => {
  type("ArrowRight")
  type("ArrowRight")
  await pause()
  return timed(() => type("Enter"), ".odds", "Counting")
}
"""

# Marks every spot that has one of these letters, and takes the ice down to this count.
SKIMP = """
async (valley, letters, ice) => {
  for (let row = 0; row < 11; row++) {
    for (let step = 0; step < 15; step++) type("ArrowLeft")
    for (const letter of valley.slice(15 * row, 15 * row + 15)) {
      if (letters.includes(letter)) type("Enter")
      type("ArrowRight")
    }
    type("ArrowDown")
  }
  await pause()
  while (document.querySelector(".supply .left").textContent != "×" + (ice + 1)) {
    press("Less ice")
    await pause()
  }
  return timed(() => press("Less ice"), ".offer p", "Looking")
}
"""

# The chorus goes round until dinner, which makes each layout slow to try.
ICY_ROWS = ["xYiiiPiiiCiiiiN", "", "FiiiiKiiiWiiiiB", "", "OiiiiGiiiHiiiiT", "", "MiiiiJiiiSiiiiA"]


def make_puzzle(tab, valley, script, *arguments):
    """Runs one of the scripts above, and gives the words that the page ends with."""
    tab.open_valley(valley)
    tab.press("Make a puzzle")
    words, turns, *times = tab.run(f"{TOOLS}; pause().then(() => ({script})(...{list(arguments)!r}))")
    print(words, "The press took %d ms, the work %d ms, and its longest freeze %d ms." % tuple(times))
    assert turns >= 10, turns
    return words


def the_most_spots_are_counted_with_every_dog_singing(tab):
    # The dogs are in a huddle round the siren, and there's nothing else but snow.
    rows = ["", "", "", "sssssPCNFs", "sssssKWGBO", "ssssssxYHT", "ssssssMJSA"]
    words = make_puzzle(tab, "".join(row.ljust(15, "s") for row in rows), MARK)
    assert words.endswith(" of 149 spots win."), words


def so_are_those_beside_a_lake_that_carries_every_voice(tab):
    words = make_puzzle(tab, "".join(row.ljust(15, "i") for row in ICY_ROWS), MARK)
    assert words.endswith(" of 61 spots win."), words


def search(tab, letters, ice):
    valley = "".join(row.ljust(15, "i") for row in ICY_ROWS).ljust(165, "i")
    return make_puzzle(tab, valley, SKIMP, valley, letters, ice)


def an_answer_is_found_with_every_piece_marked_and_no_ice_given(tab):
    words = search(tab, "iBTKMJOSFANYPCWHG", 0)
    assert words == "The link is ready.", words


def and_with_two_ice_for_a_whole_lake(tab):
    words = search(tab, "i", 2)
    assert words == "The link is ready.", words


driver.run_checks([
    the_most_spots_are_counted_with_every_dog_singing,
    so_are_those_beside_a_lake_that_carries_every_voice,
    an_answer_is_found_with_every_piece_marked_and_no_ice_given,
    and_with_two_ice_for_a_whole_lake,
])
