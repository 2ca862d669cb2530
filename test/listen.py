#!/usr/bin/env python3
"""Plays the built page in Chromium, and measures the sound that would come out of the speakers."""
import math
import sys

sys.dont_write_bytecode = True
import driver

RATE = 16000

# The page gets a context that records. Its clock stands still until a check moves it, so what's
# recorded is the same however slow the machine is.
RECORDER = """
window.audioClock = 0
window.AudioContext = class extends OfflineAudioContext {
  constructor() { super(2, 6 * RATE, RATE); window.recorder = this }
  get currentTime() { return audioClock }
  get state() { return "running" }
}
""".replace("RATE", str(RATE))

NO_ECHO = "window.ConvolverNode = class extends ConvolverNode { constructor(c) { super(c) } }"


def open_recording_tab(browser):
    tab = browser.open_blank_tab()
    tab.run_before_each_page(RECORDER)
    return tab


def recording(tab):
    """The left and the right channel."""
    return tab.run("recorder.startRendering().then(it => [0, 1].map(i => [...it.getChannelData(i)]))")


def part(samples, start, end):
    return samples[int(start * RATE):int(end * RATE)]


def peak(samples):
    return max(map(abs, samples))


def seconds_heard(samples):
    floor = peak(samples) / 1000
    heard = [i for i, sample in enumerate(samples) if abs(sample) > floor]
    return (heard[-1] - heard[0]) / RATE


def pitch(samples):
    """The mean pitch in hertz, by the first lag at which each short frame repeats itself."""
    found = []
    for start in range(0, len(samples) - 400, 200):
        frame = samples[start:start + 400]
        misfit = [sum((frame[i] - frame[i + lag]) ** 2 for i in range(200)) for lag in range(200)]
        good = max(misfit) / 10
        lag = next(n for n in range(2, 199) if misfit[n - 1] > misfit[n] <= min(misfit[n + 1], good))
        before, at, after = misfit[lag - 1:lag + 2]
        found.append(RATE / (lag + (before - after) / (2 * (before - 2 * at + after))))
    return sum(found) / len(found)


def semitones(low, high):
    return 12 * math.log2(high / low)


def each_voice_slides_to_its_pitch_and_lasts_its_beats(tab):
    # These are from README.md's table, and there's one for each kind of voice.
    dogs = [("B", 146.8, 9), ("M", 261.6, 8), ("S", 392.0, 6), ("N", 523.3, 6), ("P", 698.5, 3)]
    for initial, favorite, beats in dogs:
        tab.open_valley("x" + initial)
        tab.run(NO_ECHO)

        # The siren's own sound is left out, so that the dog is heard alone.
        tab.press("Mute", "Sound the siren", "Mute")
        tab.wait_for(".home .lit")
        left, right = recording(tab)
        seconds = beats * 0.4
        assert abs(seconds_heard(left) - seconds) < 0.1, (initial, seconds_heard(left))
        held = pitch(part(left, 0.4 * seconds, 0.75 * seconds))
        assert abs(semitones(held, favorite)) < 0.25, (initial, held)
        first = pitch(part(left, 0.08 * seconds, 0.12 * seconds))
        assert semitones(first, favorite) > 1, (initial, first)
        assert peak(left) > 0.05 and peak(left) > 2 * peak(right), (initial, peak(left), peak(right))


def the_siren_lasts_six_beats(tab):
    tab.open_valley("x")
    tab.run(NO_ECHO)
    tab.press("Sound the siren")
    left, _ = recording(tab)
    assert abs(seconds_heard(left) - 2.4) < 0.1, seconds_heard(left)


def however_a_chorus_is_stopped_it_is_silent_in_half_a_second(tab):
    for button in ["Mute", "Skip to the end", "Clear it", "Deep Woods"]:
        for moment in [0.6, 2.2]:
            start_endless_chorus(tab)
            if button == "Clear it":
                tab.press("Clear all")
                tab.wait_for("dialog[open]")
            tab.run(f"audioClock = {moment}; press('{button}')")
            for channel in recording(tab):
                before, after = peak(part(channel, 0, moment)), peak(part(channel, moment + 0.5, 6))
                assert before > 0.01 and after < before / 1000, (button, moment, before, after)


def sound_comes_back_in_full_after_mute(tab):
    peaks = []
    for first in [[], ["Sound the siren", "Mute", "Mute", "Deep Woods"]]:
        tab.open_valley("x")
        tab.press(*first)
        tab.press("A Friend's Valley")
        tab.run("audioClock = 2; press('Sound the siren')")
        peaks.append(peak(part(recording(tab)[0], 2, 6)))
    assert abs(peaks[1] / peaks[0] - 1) < 0.05, peaks


def start_endless_chorus(tab):
    """Nova and Freya answer each other across a lake until dinner, so there's time to stop them."""
    tab.open_valley("xNiiiiiiF")
    tab.press("Sound the siren")
    tab.wait_for(".home .lit")


driver.run_checks([
    each_voice_slides_to_its_pitch_and_lasts_its_beats,
    the_siren_lasts_six_beats,
    however_a_chorus_is_stopped_it_is_silent_in_half_a_second,
    sound_comes_back_in_full_after_mute,
], set_up=open_recording_tab)
