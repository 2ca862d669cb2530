#!/usr/bin/env python3
"""Has the built page count winning spots in Chromium, and checks that it stays awake meanwhile."""
import sys

sys.dont_write_bytecode = True
import listen

# Marks the piece that's this many spots right of the siren, and keeps a timer going until the count
# appears. It gives the words, the timer's turns, and three times in milliseconds.
MARK_AND_WAIT = """
async steps => {
  const pause = () => new Promise(done => setTimeout(done, 5))
  const board = document.querySelector("#board")
  const type = key => board.dispatchEvent(new KeyboardEvent("keydown", { key, bubbles: true }))
  const words = () => document.querySelector(".odds")?.innerText ?? ""
  press("Make a puzzle")
  await pause()
  for (let step = 0; step <= steps; step++) type("ArrowRight")
  await pause()
  const pressed = performance.now()
  type("Enter")
  await pause()
  const started = performance.now()
  let last = started, longest = 0, turns = 0
  while (words().startsWith("Counting") && last - started < 50000) {
    await pause()
    longest = Math.max(longest, performance.now() - last)
    last = performance.now()
    turns++
  }
  return [words(), turns, started - pressed, last - started, longest]
}
"""


def count(tab, valley, steps):
    tab.open(valley)
    words, turns, *times = tab.run(f"({MARK_AND_WAIT})({steps})")
    print(words, "The mark took %d ms, the count %d ms, and its longest freeze %d ms." % tuple(times))
    assert turns >= 10, turns
    return words


def the_most_spots_are_counted_with_every_dog_singing(tab):
    # The dogs are in a huddle round the siren, and there's nothing else but snow.
    rows = ["", "", "", "sssssPCNFs", "sssssKWGBO", "ssssssxYHT", "ssssssMJSA"]
    words = count(tab, "".join(row.ljust(15, "s") for row in rows), 1)
    assert words.endswith(" of 149 spots win."), words


def so_are_those_beside_a_lake_that_carries_every_voice(tab):
    # The chorus goes round until dinner, which makes each spot slow to try.
    rows = ["xYiiiPiiiCiiiiN", "", "FiiiiKiiiWiiiiB", "", "OiiiiGiiiHiiiiT", "", "MiiiiJiiiSiiiiA"]
    words = count(tab, "".join(row.ljust(15, "i") for row in rows), 1)
    assert words.endswith(" of 61 spots win."), words


listen.main([
    the_most_spots_are_counted_with_every_dog_singing,
    so_are_those_beside_a_lake_that_carries_every_voice,
])
