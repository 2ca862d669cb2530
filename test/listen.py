#!/usr/bin/env python3
"""Plays the built page in Chromium, and measures the sound that would come out of the speakers."""
import functools
import http.server
import json
import math
import os
import shutil
import subprocess
import sys
import tempfile
import threading
import time

RATE = 16000

# The page gets a context that records. Its clock stands still until a check moves it, so what's
# recorded is the same however slow the machine is.
RECORDER = """
window.audioClock = 0
window.AudioContext = class extends OfflineAudioContext {
  constructor() { super(2, 6 * RATE, RATE); window.recorder = this }
  get currentTime() { return audioClock }
  get state() { return "running" }
}
window.press = label => [...document.querySelectorAll("button")]
  .find(button => (button.ariaLabel ?? button.innerText.trim()) == label).click()
""".replace("RATE", str(RATE))

NO_ECHO = "window.ConvolverNode = class extends ConvolverNode { constructor(c) { super(c) } }"


class Files(http.server.SimpleHTTPRequestHandler):
    def log_message(self, *_):
        pass


class Tab:
    """Talks to Chromium over its debugging pipe."""

    def __init__(self, chromium, origin):
        self.chromium, self.origin = chromium, origin
        self.unread, self.calls, self.session = b"", 0, {}
        target = self.call("Target.createTarget", url="about:blank")
        self.session = self.call("Target.attachToTarget", flatten=True, **target)
        self.call("Page.enable")
        self.call("Page.addScriptToEvaluateOnNewDocument", source=RECORDER)

    def call(self, method, **params):
        self.calls += 1
        message = {"id": self.calls, "method": method, "params": params, **self.session}
        self.chromium.stdin.write(json.dumps(message).encode() + b"\0")
        self.chromium.stdin.flush()
        while True:
            while b"\0" not in self.unread:
                self.unread += self.chromium.stdout.read1() or sys.exit("Chromium has ended")
            text, self.unread = self.unread.split(b"\0", 1)
            reply = json.loads(text)
            if reply.get("id") == self.calls:
                return reply["result"]

    def run(self, code):
        reply = self.call("Runtime.evaluate", expression=code, awaitPromise=True, returnByValue=True)
        assert "exceptionDetails" not in reply, reply
        return reply["result"].get("value")

    def wait_for(self, selector):
        deadline = time.monotonic() + 30
        while not self.run(f"document.querySelector({json.dumps(selector)}) != null"):
            assert time.monotonic() < deadline, f"{selector} never appeared"
            time.sleep(0.02)

    def open(self, first_row):
        """Opens a valley of snow, whose first row starts with these letters of a link."""
        self.call("Storage.clearDataForOrigin", origin=self.origin, storageTypes="local_storage")
        self.call("Page.navigate", url=f"{self.origin}/?valley={first_row.ljust(165, 's')}")
        self.wait_for("#board")

    def recording(self):
        """The left and the right channel."""
        return self.run("recorder.startRendering().then(it => [0, 1].map(i => [...it.getChannelData(i)]))")


def part(samples, start, end):
    return samples[int(start * RATE):int(end * RATE)]


def peak(samples):
    return max(map(abs, samples))


def seconds_heard(samples):
    floor = peak(samples) / 1000
    heard = [i for i, sample in enumerate(samples) if abs(sample) > floor]
    return (heard[-1] - heard[0]) / RATE


def pitch(samples):
    """The mean pitch in hertz, by the first lag at which each short frame repeats itself."""
    found = []
    for start in range(0, len(samples) - 400, 200):
        frame = samples[start:start + 400]
        misfit = [sum((frame[i] - frame[i + lag]) ** 2 for i in range(200)) for lag in range(200)]
        good = max(misfit) / 10
        lag = next(n for n in range(2, 199) if misfit[n - 1] > misfit[n] <= min(misfit[n + 1], good))
        before, at, after = misfit[lag - 1:lag + 2]
        found.append(RATE / (lag + (before - after) / (2 * (before - 2 * at + after))))
    return sum(found) / len(found)


def semitones(low, high):
    return 12 * math.log2(high / low)


def each_voice_slides_to_its_pitch_and_lasts_its_beats(tab):
    # These are from README.md's table, and there's one for each kind of voice.
    dogs = [("B", 146.8, 9), ("M", 261.6, 8), ("S", 392.0, 6), ("N", 523.3, 6), ("P", 698.5, 3)]
    for initial, favorite, beats in dogs:
        tab.open("x" + initial)
        tab.run(NO_ECHO)

        # The siren's own sound is left out, so that the dog is heard alone.
        tab.run("press('Mute'); press('Sound the siren'); press('Mute')")
        tab.wait_for(".home .lit")
        left, right = tab.recording()
        seconds = beats * 0.4
        assert abs(seconds_heard(left) - seconds) < 0.1, (initial, seconds_heard(left))
        held = pitch(part(left, 0.4 * seconds, 0.75 * seconds))
        assert abs(semitones(held, favorite)) < 0.25, (initial, held)
        first = pitch(part(left, 0.08 * seconds, 0.12 * seconds))
        assert semitones(first, favorite) > 1, (initial, first)
        assert peak(left) > 0.05 and peak(left) > 2 * peak(right), (initial, peak(left), peak(right))


def the_siren_lasts_six_beats(tab):
    tab.open("x")
    tab.run(NO_ECHO)
    tab.run("press('Sound the siren')")
    left, _ = tab.recording()
    assert abs(seconds_heard(left) - 2.4) < 0.1, seconds_heard(left)


def however_a_chorus_is_stopped_it_is_silent_in_half_a_second(tab):
    for button in ["Mute", "Skip to the end", "Clear it", "Deep Woods"]:
        for moment in [0.6, 2.2]:
            start_endless_chorus(tab)
            if button == "Clear it":
                tab.run("press('Clear all')")
                tab.wait_for("dialog[open]")
            tab.run(f"audioClock = {moment}; press('{button}')")
            for channel in tab.recording():
                before, after = peak(part(channel, 0, moment)), peak(part(channel, moment + 0.5, 6))
                assert before > 0.01 and after < before / 1000, (button, moment, before, after)


def sound_comes_back_in_full_after_mute(tab):
    peaks = []
    for first in ["", "press('Sound the siren'); press('Mute'); press('Mute'); press('Deep Woods')"]:
        tab.open("x")
        tab.run(first)
        tab.run("""press("A Friend's Valley")""")
        tab.run("audioClock = 2; press('Sound the siren')")
        peaks.append(peak(part(tab.recording()[0], 2, 6)))
    assert abs(peaks[1] / peaks[0] - 1) < 0.05, peaks


def start_endless_chorus(tab):
    """Nova and Freya answer each other across a lake until dinner, so there's time to stop them."""
    tab.open("xNiiiiiiF")
    tab.run("press('Sound the siren')")
    tab.wait_for(".home .lit")


CHECKS = [
    each_voice_slides_to_its_pitch_and_lasts_its_beats,
    the_siren_lasts_six_beats,
    however_a_chorus_is_stopped_it_is_silent_in_half_a_second,
    sound_comes_back_in_full_after_mute,
]


def main(checks):
    program = os.environ.get("CHROME_PATH") or shutil.which("chromium") or sys.exit("needs Chromium")
    files = functools.partial(Files, directory=os.environ["SITE"])
    server = http.server.ThreadingHTTPServer(("127.0.0.1", 0), files)
    threading.Thread(target=server.serve_forever, daemon=True).start()
    with tempfile.TemporaryDirectory(ignore_cleanup_errors=True) as profile:
        flags = ["--headless", "--remote-debugging-pipe", f"--user-data-dir={profile}"]
        if os.geteuid() == 0:
            flags.append("--no-sandbox")  # Chromium can't start its sandbox as root.

        # Chromium expects the pipe on descriptors 3 and 4.
        shell = ["sh", "-c", 'exec "$@" 3<&0 4>&1 </dev/null >/dev/null 2>&1', "sh"]
        pipes = {"stdin": subprocess.PIPE, "stdout": subprocess.PIPE}
        with subprocess.Popen([*shell, program, *flags], **pipes) as chromium:
            try:
                tab = Tab(chromium, f"http://127.0.0.1:{server.server_port}")
                for check in checks:
                    check(tab)
            finally:
                chromium.terminate()


if __name__ == "__main__":
    main(CHECKS)
