"""Prints a screen from Chromium, over its DevTools pipe."""
import base64
import json
import os
import shutil
import subprocess
import time
from contextlib import contextmanager

PAPERS = {"A4": (8.27, 11.69), "Letter": (8.5, 11)}  # in inches


def find_chromium():
    names = ["chromium", "chromium-browser", "google-chrome"]
    named = os.environ.get("CHROME") or os.environ.get("CHROME_PATH")
    return named or next(filter(None, map(shutil.which, names)), None)


class Printer:
    def __init__(self, browser):
        self.browser, self.unread, self.sent, self.session = browser, b"", 0, {}
        tab = self.send("Target.createTarget", url="about:blank")
        self.session = self.send("Target.attachToTarget", **tab, flatten=True)

    def send(self, method, **params):
        self.sent += 1
        command = dict(id=self.sent, method=method, params=params, **self.session)
        self.browser.stdin.write(json.dumps(command).encode() + b"\0")
        self.browser.stdin.flush()
        while True:
            while b"\0" not in self.unread:
                more = self.browser.stdout.read1()
                assert more, "Chromium has stopped"
                self.unread += more
            text, self.unread = self.unread.split(b"\0", 1)
            message = json.loads(text)
            if message.get("id") == self.sent:
                assert "result" in message, message
                return message["result"]

    def open(self, person, path):
        for cookie in person.cookies:
            self.send("Network.setCookie", url=os.environ["URL"], name=cookie.name, value=cookie.value)
        self.send("Page.navigate", url=os.environ["URL"] + path)
        deadline = time.monotonic() + 60
        is_drawn = "document.querySelector('.staff-only') !== null"
        while not self.send("Runtime.evaluate", expression=is_drawn)["result"].get("value"):
            assert time.monotonic() < deadline, f"{path} was never drawn"
            time.sleep(0.02)

    def pdf(self, width, height):
        printed = self.send("Page.printToPDF", paperWidth=width, paperHeight=height)
        return base64.b64decode(printed["data"])


@contextmanager
def new_printer(folder):
    # Chromium reads commands from descriptor 3, and replies on 4. It can't use its sandbox as root.
    command = ["sh", "-c", 'exec "$@" 3<&0 4>&1 >/dev/null 2>&1', "sh", find_chromium()]
    command += ["--headless", "--remote-debugging-pipe", "--disable-background-networking"]
    command += [f"--user-data-dir={folder}/browser"] + ["--no-sandbox"] * (os.geteuid() == 0)
    browser = subprocess.Popen(command, stdin=subprocess.PIPE, stdout=subprocess.PIPE)
    try:
        yield Printer(browser)
    finally:
        browser.stdin.close()  # which ends it
        browser.wait()
