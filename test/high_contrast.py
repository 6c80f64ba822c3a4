#!/usr/bin/env python3
"""Reads the built page's pixels back, with and without the system's forced colors.

A page test can't force colors, and only sees a canvas's pixels, so this drives Chromium itself.
"""
import base64
import collections
import functools
import http.server
import json
import os
import shutil
import struct
import subprocess
import tempfile
import threading
import time
import zlib

THEMES = [(forced, scheme) for forced in ("none", "active") for scheme in ("dark", "light")]


class Tab:
    """A tab of Chromium, which reads DevTools commands from file 3 and answers on file 4."""

    def __init__(self, profile):
        chromium = os.environ.get("CHROME") or os.environ.get("CHROME_PATH")
        chromium = chromium or next(filter(None, map(shutil.which, [
            "chromium", "chromium-browser", "google-chrome", "chrome-headless-shell",
        ])))
        self.process = subprocess.Popen(
            ["sh", "-c", 'exec "$@" 3<&0 4>&1 >/dev/null 2>&1', "sh", chromium, "--headless",
             "--no-sandbox", "--remote-debugging-pipe", f"--user-data-dir={profile}"],
            stdin=subprocess.PIPE, stdout=subprocess.PIPE,
        )
        self.session, self.unread = {}, b""
        target = self.call("Target.createTarget", url="about:blank")
        self.session = self.call("Target.attachToTarget", flatten=True, **target)
        self.call("Emulation.setDeviceMetricsOverride",
                  width=1280, height=800, deviceScaleFactor=1, mobile=False)

    def call(self, method, **params):
        command = {"id": 1, "method": method, "params": params, **self.session}
        self.process.stdin.write(json.dumps(command).encode() + b"\0")
        self.process.stdin.flush()
        while True:
            while b"\0" not in self.unread:
                more = self.process.stdout.read1()
                assert more, "Chromium has gone."
                self.unread += more
            message, self.unread = self.unread.split(b"\0", 1)
            reply = json.loads(message)
            assert "error" not in reply, reply
            if "id" in reply:
                return reply["result"]

    def close(self):
        self.process.terminate()
        self.process.wait(30)

    def run(self, script):
        reply = self.call("Runtime.evaluate", expression=script, returnByValue=True)
        assert "exceptionDetails" not in reply, reply
        return reply["result"].get("value")

    def wait_until(self, script):
        deadline = time.monotonic() + 60
        while not self.run(script):
            assert time.monotonic() < deadline, f"Timed out: {script}"
            time.sleep(0.05)

    def click(self, selector):
        self.wait_until(f"!!document.querySelector({selector!r})")
        self.run(f"document.querySelector({selector!r}).click()")

    def hover(self, selector):
        box = self.run(f"document.querySelector({selector!r}).getBoundingClientRect().toJSON()")
        self.call("Input.dispatchMouseEvent", type="mouseMoved", x=box["x"] + 9, y=box["y"] + 9)

    def set_theme(self, forced, scheme):
        self.call("Emulation.setEmulatedMedia", features=[
            {"name": "forced-colors", "value": forced},
            {"name": "prefers-color-scheme", "value": scheme},
            {"name": "prefers-reduced-motion", "value": "reduce"},
        ])

    def pictures(self, script):
        """Rows of (red, green, blue) for each element or range in a list, enlarged three times."""
        # A button's colors fade over a tenth of a second, and halfway there its words are faint.
        self.wait_until("!document.getAnimations().some(it => it instanceof CSSTransition)")
        boxes = self.run(f"[...{script}].map(it => it.getBoundingClientRect().toJSON())")
        shots = [self.call("Page.captureScreenshot", clip={**box, "scale": 3}) for box in boxes]
        return [read_png(base64.b64decode(shot["data"])) for shot in shots]


def read_png(png):
    width, height, _, color_type = struct.unpack(">IIBB", png[16:26])
    step, at, packed = {2: 3, 6: 4}[color_type], 8, b""
    while at < len(png):
        size, kind = struct.unpack(">I4s", png[at:at + 8])
        if kind == b"IDAT":
            packed += png[at + 8:at + 8 + size]
        at += size + 12

    data, stride = zlib.decompress(packed), width * step + 1
    rows, above = [], bytes(step + stride)
    for y in range(height):
        method, row = data[y * stride], bytearray(step) + data[y * stride + 1:(y + 1) * stride]
        for i in range(step, len(row)):
            left, up, corner = row[i - step], above[i], above[i - step]
            nearest = min(left, up, corner, key=lambda it: abs(left + up - corner - it))
            row[i] = (row[i] + (0, left, up, (left + up) // 2, nearest)[method]) % 256
        rows.append([tuple(row[i:i + 3]) for i in range(step, len(row), step)])
        above = row
    return rows


@functools.cache
def contrast(a, b):
    """WCAG's ratio, which should be 3 for a shape, and 4.5 for text."""
    def lightness(color):
        linear = [it / 3294.6 if it <= 10 else ((it / 255 + 0.055) / 1.055) ** 2.4 for it in color]
        return 0.2126 * linear[0] + 0.7152 * linear[1] + 0.0722 * linear[2] + 0.05
    return max(lightness(a), lightness(b)) / min(lightness(a), lightness(b))


def stars(tab, selector):
    """Draws the stars as they look: ★ is solid, ☆ is an outline, and ? can't be made out."""
    def shape(rows):
        ground, middle = rows[0][0], rows[len(rows) // 2][len(rows[0]) // 2]
        if contrast(middle, ground) >= 3:
            return "★"
        has_edge = any(contrast(pixel, ground) >= 3 for row in rows for pixel in row)
        return "☆" if has_edge and middle == ground else "?"
    return "".join(map(shape, tab.pictures(f"document.querySelectorAll('{selector} .stars svg')")))


def is_readable(tab, selector):
    """Whether a button's own words stand out from the color that's behind most of them."""
    [rows] = tab.pictures(f"""[...document.querySelector({selector!r}).childNodes]
        .filter(it => it.nodeType == Node.TEXT_NODE && it.length).slice(0, 1)
        .map(it => {{ const words = new Range(); words.selectNode(it); return words }})""")
    colors = collections.Counter(pixel for row in rows for pixel in row)
    [(ground, _)] = colors.most_common(1)
    return any(contrast(color, ground) >= 4.5 for color in colors)


failures = []


def expect(what, seen, right):
    if seen != right:
        failures.append(f"{what}: {seen}, and not {right}")


def shift_button(title):
    return f'nav [data-tip="{title}"]'


def throw(tab, lean, power):
    for slider, value in [("angle", lean), ("speed", power)]:
        tab.run(f"""document.getElementById('{slider}').value = {value}
            document.getElementById('{slider}').dispatchEvent(new Event('input', {{ bubbles: true }}))""")
    tab.click("#go")
    tab.click(".commentary [aria-pressed]")
    tab.wait_until("document.querySelector('.commentary button').innerText == 'Replay'")


def check_a_result_of_one_star(tab):
    bos_ice_to_ada, adas_gold_to_bo, feeble_toss = (-62, 76), (20, 112), (0, 10)
    tab.click("#go")
    throw(tab, *bos_ice_to_ada)
    tab.click("#go")
    for lean, power in [feeble_toss] * 3 + [adas_gold_to_bo]:
        throw(tab, lean, power)
    expect("The result", tab.run("document.querySelector('.result p').innerText"),
           "5 throws. Your best is 5.")
    for theme in THEMES:
        tab.set_theme(*theme)
        expect(f"{theme} The result", stars(tab, ".result"), "★☆☆")
        expect(f"{theme} The shifts", stars(tab, "nav"), "★☆☆" + "☆☆☆" * 7)
        expect(f"{theme} The current number is readable", is_readable(tab, "nav button"), True)


def check_every_count_of_stars(tab):
    best = {"First toss": 2, "Hollow ground": 8, "Handle with care": 11}
    tab.run(f"localStorage.setItem('progress', {json.dumps({'fewest_throws': best})!r})")
    tab.run("window.isOld = true; location.reload()")
    tab.wait_until("!window.isOld && !!document.querySelector('nav')")
    tab.click(shift_button("Hollow ground"))
    for theme in THEMES:
        tab.set_theme(*theme)
        for title, right in [("First toss", "★★★"), ("Hollow ground", "★★☆"),
                             ("Handle with care", "★☆☆"), ("Backspin", "☆☆☆")]:
            expect(f"{theme} {title}", stars(tab, shift_button(title)), right)


def check_every_choice(tab):
    """Whichever of a group is chosen has to be marked, and both have to be readable."""
    tab.click(shift_button("First toss"))
    for group in ["nav", ".viewpoints", "#sacks"]:
        first, second = (f"{group} button:nth-child({number})" for number in (1, 2))
        for theme in THEMES:
            tab.set_theme(*theme)
            looks = []
            for chosen in [second, first]:
                tab.click(chosen)
                for under_pointer in [first, "h1"]:
                    tab.hover(under_pointer)
                    state = f"(chosen: {chosen == first}, hovered: {under_pointer == first})"
                    expect(f"{theme} {first} {state} is readable", is_readable(tab, first), True)
                looks += tab.pictures(f"[document.querySelector({first!r})]")

            # A mark changes at least as much of the button as a line along it would.
            changed = sum(contrast(a, b) >= 2 for rows in zip(*looks) for a, b in zip(*rows))
            if theme[0] == "active":
                expect(f"{theme} {first} is marked", changed >= 3 * len(looks[0][0]), True)


class Site(http.server.SimpleHTTPRequestHandler):
    def log_message(self, *_):
        pass


def main():
    site = functools.partial(Site, directory=os.environ["SITE"])
    server = http.server.ThreadingHTTPServer(("127.0.0.1", 0), site)
    threading.Thread(target=server.serve_forever, daemon=True).start()
    with tempfile.TemporaryDirectory(ignore_cleanup_errors=True) as profile:
        tab = Tab(profile)
        try:
            tab.call("Page.navigate", url=f"http://127.0.0.1:{server.server_port}/")
            check_a_result_of_one_star(tab)
            check_every_count_of_stars(tab)
            check_every_choice(tab)
        finally:
            tab.close()
    if failures:
        raise SystemExit("\n".join(failures))


if __name__ == "__main__":
    main()
