#!/usr/bin/env python3
"""Presses Back in Chromium, on the built site.

Back can bring a page out of the browser's cache just as it was left. A page test can't show that,
since its page is served in a way that keeps it out of that cache.
"""
import functools, http.server, json, os, shutil, subprocess, sys, tempfile, threading, time


def skip(reason):
    with open(os.environ["SKIP_FILE"], "w") as file:
        file.write(reason)
    sys.exit(0)


class Site(http.server.SimpleHTTPRequestHandler):
    def log_message(self, *_):
        pass


site = functools.partial(Site, directory=os.environ["SITE"])
server = http.server.ThreadingHTTPServer(("127.0.0.1", 0), site)


class Browser:
    """An empty Chromium, which is driven by its DevTools protocol."""

    def __enter__(self):
        names = [os.environ.get("CHROME_PATH", "chromium"), "chromium-browser", "google-chrome"]
        program = next(filter(None, map(shutil.which, names)), None) or skip("There's no Chromium.")
        self.profile = tempfile.TemporaryDirectory(ignore_cleanup_errors=True)
        flags = ["--headless", "--remote-debugging-pipe", f"--user-data-dir={self.profile.name}"]
        if os.environ.get("STET_NO_BROWSER_SANDBOX") == "1":
            flags.append("--no-sandbox")

        # Chromium reads its commands from descriptor 3, and answers on 4.
        command = ["sh", "-c", 'exec "$@" 3<&0 4>&1 >/dev/null 2>&1', "sh", program, *flags]
        self.process = subprocess.Popen(command, stdin=subprocess.PIPE, stdout=subprocess.PIPE)
        self.calls, self.unread = 0, b""
        return self

    def __exit__(self, *_):
        self.process.terminate()
        self.process.wait()
        self.profile.cleanup()

    def call(self, method, session=None, **params):
        self.calls += 1
        message = {"id": self.calls, "method": method, "params": params}
        if session:
            message["sessionId"] = session
        self.process.stdin.write(json.dumps(message).encode() + b"\0")
        self.process.stdin.flush()
        while True:
            while b"\0" not in self.unread:
                self.unread += self.process.stdout.read1() or sys.exit("Chromium has stopped.")
            text, self.unread = self.unread.split(b"\0", 1)
            reply = json.loads(text)
            if reply.get("id") == self.calls:
                return reply.get("result", {})


class Tab:
    def __init__(self, browser, address):
        target = browser.call("Target.createTarget", url="about:blank")["targetId"]
        session = browser.call("Target.attachToTarget", targetId=target, flatten=True)["sessionId"]
        self.call = functools.partial(browser.call, session=session)

        # The pace is then By hand.
        stillness = {"name": "prefers-reduced-motion", "value": "reduce"}
        self.call("Emulation.setEmulatedMedia", features=[stillness])
        self.visit(address)

    def run(self, script):
        return self.call("Runtime.evaluate", expression=script).get("result", {}).get("value")

    def has(self, selector):
        return self.run(f"document.querySelector({selector!r}) !== null")

    def book(self):
        return self.run("document.querySelector('.field-book')?.innerText") or ""

    def wait_until(self, condition, what):
        deadline = time.monotonic() + 30
        while not condition():
            assert time.monotonic() < deadline, f"Expected {what}. The book says:\n{self.book()}"
            time.sleep(0.02)

    def expect(self, *texts):
        self.wait_until(lambda: all(text in self.book() for text in texts), texts)

    def load(self, method, **params):
        self.run("window.wasLeft = true")
        self.call(method, **params)
        self.wait_until(lambda: not self.run("window.wasLeft") and self.book(), "a new page")

    def visit(self, address):
        self.load("Page.navigate", url=f"http://127.0.0.1:{server.server_port}{address}")

    def back(self):
        page = self.run("performance.timeOrigin")
        self.run("history.back()")
        has_changed = lambda: self.run("performance.timeOrigin") not in (page, None)
        self.wait_until(lambda: has_changed() and self.book(), "the page before")
        if not self.run("window.wasLeft"):
            skip("This Chromium didn't keep the page in its back/forward cache.")

    def press(self, key):
        for kind in ["keyDown", "keyUp"]:
            self.call("Input.dispatchKeyEvent", type=kind, key=key)

    def set_out(self):
        self.wait_until(lambda: self.has("#main-button:not([aria-disabled=true])"), "the button")
        self.press(" ")
        self.wait_until(lambda: self.has(".today"), "a lap")

    def take_short_cuts(self, laps):
        for _ in range(laps):
            if not self.has(".today"):
                self.set_out()
            while self.has(".today"):
                self.wait_until(lambda: self.has(".current"), "a crossing")
                if self.has(".current.only_way"):
                    self.press("w")
                else:
                    self.press(" " if self.has(".current.short_cut") else "ArrowRight")


def back_shows_the_laps_that_have_closed_since(browser, tab):
    tab.visit("/?island=1")
    tab.visit("/?island=3")
    tab.take_short_cuts(laps=3)
    tab.back()
    tab.back()
    tab.expect("Home before dark", "£702.71")
    tab.set_out()
    tab.load("Page.reload")
    tab.expect("Day 4 of 5", "Lap 4 of 4", "\n0 miles")
    Tab(browser, "/?island=3").expect("Day 4 of 5", "Lap 4 of 4", "\n0 miles")


def back_shows_a_survey_as_finished(browser, tab):
    tab.visit("/")
    tab.take_short_cuts(laps=4)
    tab.back()
    tab.expect("Honest to a fault", "£1,108.16", "Survey it again")
    Tab(browser, "/?island=3").expect("Begin the survey", "Your best on this island is £1,108.16.")


if __name__ == "__main__":
    threading.Thread(target=server.serve_forever, daemon=True).start()
    for test in [back_shows_the_laps_that_have_closed_since, back_shows_a_survey_as_finished]:
        with Browser() as browser:
            tab = Tab(browser, "/?island=3")
            tab.set_out()
            tab.press("w")
            tab.expect("Walked on 2 steps.")
            test(browser, tab)
