#!/usr/bin/env python3
"""Tries the built page with what a page test lacks: wide fingers, a scrollbar and other fonts."""
import functools
import http.server
import json
import os
import shutil
import subprocess
import sys
import tempfile
import threading
import time

# The software GPU is slow, so nothing is drawn, and frames come only when they're asked for.
HELPERS = """
GPURenderPassEncoder.prototype.draw = () => {}
let waiting = [], now = 0
window.requestAnimationFrame = callback => waiting.push(callback)
window.runFrames = async count => {
  for (let frame = 0; frame < count; frame++) {
    now += 100
    waiting.splice(0).forEach(callback => callback(now))
    await new Promise(done => setTimeout(done))
  }
}
window.one = selector => document.querySelector(selector)
"""


class Files(http.server.SimpleHTTPRequestHandler):
    def log_message(self, *_):
        pass


class Tab:
    """A tab with a touch screen, driven through Chromium's debugging pipe."""

    def __init__(self, chromium, profile):
        flags = ["--headless", "--remote-debugging-pipe", f"--user-data-dir={profile}",
                 "--enable-unsafe-webgpu", "--use-webgpu-adapter=swiftshader",
                 "--enable-features=Vulkan", "--use-vulkan=swiftshader", "--use-angle=swiftshader"]
        if os.geteuid() == 0:
            flags.append("--no-sandbox")  # Chromium won't start as root without it.
        self.process = subprocess.Popen(
            ["sh", "-c", 'exec "$@" 3<&0 4>&1 </dev/null >/dev/null 2>&1', "sh", chromium, *flags],
            stdin=subprocess.PIPE, stdout=subprocess.PIPE)
        self.calls, self.unread, self.session = 0, b"", {}

    def call(self, method, **params):
        self.calls += 1
        message = {"id": self.calls, "method": method, "params": params, **self.session}
        self.process.stdin.write(json.dumps(message).encode() + b"\0")
        self.process.stdin.flush()
        while True:
            while b"\0" not in self.unread:
                self.unread += self.process.stdout.read1() or sys.exit("Chromium has stopped.")
            text, self.unread = self.unread.split(b"\0", 1)
            reply = json.loads(text)
            if reply.get("id") == self.calls:
                assert "error" not in reply and "exceptionDetails" not in reply["result"], reply
                return reply["result"]

    def run(self, script):
        reply = self.call("Runtime.evaluate", expression=script, awaitPromise=True, returnByValue=True)
        return reply["result"].get("value")

    def resize(self, width, height, is_phone=False):
        self.call("Emulation.setDeviceMetricsOverride", width=width, height=height, deviceScaleFactor=1, mobile=is_phone)

    def open(self):
        target = self.call("Target.createTarget", url="about:blank")
        self.session = self.call("Target.attachToTarget", flatten=True, **target)
        self.call("Emulation.setTouchEmulationEnabled", enabled=True, maxTouchPoints=5)
        self.call("Page.enable")
        self.call("Page.addScriptToEvaluateOnNewDocument", source=HELPERS)

    def visit(self, address, is_phone):
        self.resize(390, 844, is_phone)
        self.call("Page.navigate", url=address)

        # The names go to their places when the sea is first drawn.
        deadline = time.monotonic() + 120
        while not self.run("window.runFrames?.(1).then(() => one('.isle')?.offsetLeft > 0)"):
            assert time.monotonic() < deadline, "the sea was never drawn"
            time.sleep(0.1)

    def close(self):
        self.process.stdin.close()  # Chromium stops when its pipe closes.
        self.process.wait(60)

    def touch(self, phase, points, width):
        self.call("Input.dispatchTouchEvent", type=phase, touchPoints=[
            {"id": finger, "x": x, "y": y, "radiusX": width / 2, "radiusY": width / 2}
            for finger, (x, y) in enumerate(points)])

    def tap(self, point, width):
        self.touch("touchStart", [point], width)
        self.touch("touchEnd", [], width)
        time.sleep(0.03)  # The click that follows a tap comes a little later.
        self.run("runFrames(1)")

    def click(self, point):
        for phase in ["mousePressed", "mouseReleased"]:
            self.call("Input.dispatchMouseEvent", type=phase, x=point[0], y=point[1], button="left", clickCount=1)
        self.run("runFrames(1)")

    def press(self, selector):
        self.run(f"one(`{selector}`)?.click(); runFrames(1)")

    def boxes(self, selector):
        return self.run(f"[...document.querySelectorAll('{selector}')].map(e => e.getBoundingClientRect().toJSON())")

    def story(self):
        return self.run("one('.story').textContent")

    def channel(self):
        return self.run("one('.controls select').value")

    def finish_a_census(self):
        self.press(".call-off")
        self.press('[aria-label="Count from Fulmar"]')
        self.run("runFrames(200)")
        assert self.story().startswith("The census from Fulmar found "), self.story()


def a_fingertip_chooses_the_channel_beside_brackens_name(tab):
    tab.finish_a_census()
    story = tab.story()
    tab.tap((203, 176), 24)
    assert (tab.channel(), tab.story()) == ("Bracken → Cairn", story), tab.story()


def a_fingertip_on_bracken_or_its_name_begins_one_census(tab):
    for point in [(173, 162), (149, 186)]:
        tab.finish_a_census()
        tab.tap(point, 24)
        assert tab.story().startswith("The wave from Bracken has reached 1 of 12"), tab.story()


def a_pinch_on_two_names_zooms_the_sea_and_not_the_page(tab):
    tab.finish_a_census()
    story = tab.story()
    tab.touch("touchStart", [(235, 300), (71, 286)], 24)
    for step in range(1, 21):
        tab.touch("touchMove", [(235 + 3 * step, 300), (71 - 3 * step, 286)], 24)
    tab.touch("touchEnd", [], 24)
    tab.run("runFrames(1)")
    assert tab.run("visualViewport.scale") == 1 and tab.story() == story
    assert tab.run("one('.isle').getBoundingClientRect().right") < 0, "Alder is still in view"


def outcome_of(tab, gesture):
    """What the gesture does to the whole sea, with a channel chosen and no census.

    A census is begun and called off first, since that ends any refusal.
    """
    for button in ["dialog [type=button]", '[aria-label="Show all"]', ".call-off", ".isle", ".call-off"]:
        tab.press(button)
    tab.run("""one('.controls select').value = 'Lantern → Kittiwake'
               one('.controls select').dispatchEvent(new Event('change', { bubbles: true }))""")
    gesture()
    return tab.story(), tab.channel(), tab.boxes(".isle")[0]["x"], len(tab.boxes("dialog"))


def a_tap_of_any_width_does_what_a_click_at_its_middle_does(tab):
    outcome_of(tab, lambda: None)
    [sea] = tab.boxes(".sea")

    # These are just inside and outside each name, and on the sea just above each of its buttons.
    points = [(box["x"] + box["width"] / 2, sea["bottom"] - 2) for box in tab.boxes(".legend button")]
    for name in tab.boxes(".isle"):
        x, y = name["x"] + name["width"] / 2, name["y"] + name["height"] / 2
        points += [(name["left"] + 2, y), (x, name["top"] - 4), (x, name["bottom"] + 4), (name["right"] + 4, y)]

    faults = []
    for point in [(round(x), round(y)) for x, y in points]:
        clicked = outcome_of(tab, lambda: tab.click(point))
        for width in [24, 60]:
            tapped = outcome_of(tab, lambda: tab.tap(point, width))
            if tapped != clicked:
                faults.append(f"{width} wide at {point}: {tapped}, and not {clicked}")

    assert not faults, f"{len(faults)} of {2 * len(points)} taps went astray:\n" + "\n".join(faults)


def a_fingertip_just_outside_the_sea_does_nothing(tab):
    def zoom_in_and_tap(point):
        # Heron then lies across the sea's lower edge.
        tab.press('[aria-label="Zoom in"]')
        tab.tap(point, 24)

    [sea] = tab.boxes(".sea")
    for point in [(x, y) for x in range(20, 220, 40) for y in [sea["top"] - 3, sea["bottom"] + 3]]:
        story, channel, *_ = outcome_of(tab, lambda: zoom_in_and_tap(point))
        assert "called off" in story and channel == "Lantern → Kittiwake", (point, story, channel)


def a_scrollbar_or_a_wide_font_never_moves_the_sea(tab):
    faults = []
    tab.press(".timeline-toggle")  # With the timeline open, a census makes the page scroll.
    for spacing in ["0", "0.1em"]:
        tab.run(f"one('.story').style.letterSpacing = '{spacing}'")
        for window in [(320, 1500), (380, 700), (507, 1366), (850, 1600), (900, 520), (1640, 800)]:
            tab.resize(*window)
            frames = []
            for button in [".call-off", '[aria-label="Count from Kittiwake"]', ".isle", ".call-off"]:
                tab.press(button)
                frames.append(tab.boxes(".sea"))
            if any(frame != frames[0] for frame in frames):
                faults.append((window, spacing, frames))

    assert not faults, faults


def main():
    chromium = os.environ.get("CHROME") or os.environ.get("CHROME_PATH") or shutil.which("chromium")
    if not chromium:
        with open(os.environ["SKIP_FILE"], "w") as reason:
            reason.write("It needs Chromium.")
        return

    files = functools.partial(Files, directory=os.environ["SITE"])
    server = http.server.ThreadingHTTPServer(("127.0.0.1", 0), files)
    address = f"http://127.0.0.1:{server.server_port}/"
    threading.Thread(target=server.serve_forever, daemon=True).start()
    with tempfile.TemporaryDirectory(ignore_cleanup_errors=True) as profile:
        tab = Tab(chromium, profile)
        try:
            tab.open()
            tab.visit(address, is_phone=True)
            a_fingertip_chooses_the_channel_beside_brackens_name(tab)
            a_fingertip_on_bracken_or_its_name_begins_one_census(tab)
            a_pinch_on_two_names_zooms_the_sea_and_not_the_page(tab)
            a_tap_of_any_width_does_what_a_click_at_its_middle_does(tab)
            a_fingertip_just_outside_the_sea_does_nothing(tab)
            tab.visit(address, is_phone=False)
            a_scrollbar_or_a_wide_font_never_moves_the_sea(tab)
        finally:
            tab.close()


main()
