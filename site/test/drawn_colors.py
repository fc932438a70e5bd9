#!/usr/bin/env python3
"""Compares the colors that touch in Chromium's pixels with the places that the page checks.

The draft has twelve colors that are all too alike, so each place where the page thinks that two of
them meet is a problem, which it will ring. Nothing here knows the layouts.
"""
import functools, http.server, json, os, pathlib, shutil, signal, subprocess, sys
import tempfile, threading, time

ROLES = {
    "brand": ("Brand", "#c83c32"),
    "on_brand": ("Button text", "#2f8f3b"),
    "brand_ink": ("Brand ink", "#8a5a44"),
    "accent": ("Accent", "#3a6fd8"),
    "on_accent": ("Badge text", "#a8791c"),
    "accent_ink": ("Accent ink", "#5c6670"),
    "background": ("Background", "#9d4fc4"),
    "card": ("Cards", "#1d8a93"),
    "text": ("Text", "#d1338a"),
    "muted": ("Quiet text", "#6f7f17"),
    "stamp_card": ("Stamp card", "#7761f0"),
    "stamp": ("Stamps", "#e25f0b"),
}
TITLES = {color: title for title, color in ROLES.values()}
EXTRAS = ["delivery", "loyalty", "coupons", "booking"]
FILLS = ["brand", "accent"]
INKS = ["brand_ink", "accent_ink"]
MAY_BE_ALIKE = [{"Cards", "Background"}, {"Brand", "Brand ink"}, {"Accent", "Accent ink"}]
# Tall and deep letters, out to both ends of their room, to try the words against an outline.
CROWDED = {"new_badge": "ŻĘjẪŚgĄjŹj", "add_button": "ŻjẪĘgŹjŻ", "call_button": "ŻjẪĘgŹ" * 4}
SCREEN_WIDTH = 240
ZOOM = 4  # At this size, even the thinnest letters have pixels of their own color.
HELPERS = pathlib.Path(__file__).with_name("drawn_colors.js").read_text()


class Browser:
    """One tab of Chromium, driven over its DevTools pipe."""

    def __init__(self, profile):
        program = os.environ.get("CHROME_PATH") or next(
            filter(None, map(shutil.which, ["chromium", "chromium-browser", "google-chrome"])), None
        )
        if not program:
            sys.exit("Chromium isn't on the PATH.")
        flags = ["--headless", "--remote-debugging-pipe", "--disable-lcd-text"]
        flags += ["--force-color-profile=srgb", f"--user-data-dir={profile}"]
        if os.environ.get("STET_NO_BROWSER_SANDBOX") == "1":
            flags.append("--no-sandbox")

        # Chromium reads commands from descriptor 3, and answers on 4.
        command = ["sh", "-c", 'exec "$@" 3<&0 4>&1 </dev/null >/dev/null 2>&1', "sh", program]
        self.process = subprocess.Popen(command + flags, stdin=subprocess.PIPE, stdout=subprocess.PIPE)
        self.unread, self.last_id, self.session = b"", 0, {}

    def open_tab(self):
        tab = self.call("Target.createTarget", url="about:blank")
        self.session = self.call("Target.attachToTarget", flatten=True, **tab)
        size = {"width": 1600, "height": 2000, "deviceScaleFactor": 1, "mobile": False}
        self.call("Emulation.setDeviceMetricsOverride", **size)

    def call(self, method, **params):
        self.last_id += 1
        message = {"id": self.last_id, "method": method, "params": params, **self.session}
        self.process.stdin.write(json.dumps(message).encode() + b"\0")
        self.process.stdin.flush()
        while True:
            while b"\0" not in self.unread:
                self.unread += self.process.stdout.read1() or sys.exit("Chromium stopped.")
            text, self.unread = self.unread.split(b"\0", 1)
            reply = json.loads(text)
            if reply.get("id") == self.last_id:
                return reply["result"] if "result" in reply else sys.exit(f"{method}: {reply}")

    def run(self, code):
        reply = self.call("Runtime.evaluate", expression=code, awaitPromise=True, returnByValue=True)
        if "exceptionDetails" in reply:
            sys.exit(f"{code[:60]}: {reply['exceptionDetails']}")
        return reply["result"].get("value")

    def visit(self, address):
        self.call("Page.navigate", url=address)
        while not self.run(f"location.href == '{address}' && !!document.querySelector('.phone')"):
            time.sleep(0.05)

    def close(self):
        self.process.stdin.close()  # Chromium quits when its pipe closes.
        try:
            self.process.wait(10)
        except subprocess.TimeoutExpired:
            self.process.kill()


def is_in(touch, place):
    left, top, width, height = place["area"]
    is_inside = left <= touch["x"] <= left + width and top <= touch["y"] <= top + height
    return is_inside and touch["pair"] == set(place["pair"])


def mismatches(screen, drawn, places):
    for color in drawn["strangers"]:
        yield f"{screen} has {color}, which isn't one of the client's colors"
    touches = [{**it, "pair": {TITLES[color] for color in it["colors"]}} for it in drawn["touches"]]
    missed = {
        " and ".join(sorted(touch["pair"])): touch
        for touch in touches
        if touch["pair"] not in MAY_BE_ALIKE and not any(is_in(touch, place) for place in places)
    }
    for names, touch in missed.items():
        yield f"{screen}: {names} touch at {touch['x']}, {touch['y']}, and aren't checked there"
    for place in places:
        if not any(is_in(touch, place) for touch in touches):
            yield f"{screen}: {place['pair']} are checked at {place['area']}, and don't touch there"


def check(browser, address, extras, inks, outlined):
    draft = {"name": "Bar Miś", "extras": extras, "languages": ["polish"], "limit": "strict"}
    colors = {role: color for role, (_, color) in ROLES.items() if role in inks or role not in INKS}
    draft.update(scheme={**colors, **{f"is_{fill}_outlined": True for fill in outlined}}, typed=[])
    if outlined:
        draft["typed"] = [
            [{"message": message, "language": "polish", "form": "other"}, wording]
            for message, wording in CROWDED.items()
        ]
    browser.run(f"localStorage.setItem('intake', {json.dumps(json.dumps(draft))})")
    browser.visit(f"{address}?{'-'.join(extras + inks + outlined)}")
    browser.run(HELPERS)

    drawn = {}
    for screen, box in browser.run("bareScreens()").items():
        clip = {**box, "scale": ZOOM * SCREEN_WIDTH / box["width"]}
        picture = browser.call("Page.captureScreenshot", clip=clip)["data"]
        drawn[screen] = browser.run(f"readPixels('{picture}', {list(colors.values())}, {ZOOM})")

    places = browser.run("checkedPlaces()")
    if len(drawn) != 2 + len(extras) or not places:
        yield f"there are {len(drawn)} screens, and {len(places)} places on them"
    for screen in drawn:
        yield from mismatches(screen, drawn[screen], [it for it in places if it["screen"] == screen])


def cases():
    """The extra features, the inks that have their own color, and the fills that are outlined."""
    for extras in [[], *([extra] for extra in EXTRAS), EXTRAS]:
        yield extras, [], []
        yield extras, INKS, []
        yield extras, INKS, FILLS
    yield EXTRAS, [], FILLS
    for ink in INKS:
        for fill in FILLS:
            yield EXTRAS, [ink], [fill]


class Files(http.server.SimpleHTTPRequestHandler):
    def log_message(self, *_):
        pass


def main():
    signal.signal(signal.SIGALRM, lambda *_: sys.exit("This took over five minutes."))
    signal.alarm(300)
    files = functools.partial(Files, directory=os.environ["SITE"])
    server = http.server.ThreadingHTTPServer(("127.0.0.1", 0), files)
    threading.Thread(target=server.serve_forever, daemon=True).start()
    address = f"http://127.0.0.1:{server.server_port}/"
    found = []
    with tempfile.TemporaryDirectory(ignore_cleanup_errors=True) as profile:
        browser = Browser(profile)
        try:
            browser.open_tab()
            browser.visit(address)
            for case in cases():
                found += [f"With {case}, {what}." for what in check(browser, address, *case)]
        finally:
            browser.close()
    sys.exit("\n".join(found) or 0)


main()
