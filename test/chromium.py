"""Drives Chromium by its DevTools protocol, for scripts that need more of a browser than a scene sees."""
import json
import os
import shutil
import subprocess
import tempfile
import time
from contextlib import contextmanager

PROGRAM = os.environ.get("CHROME_PATH") or next(
    filter(None, map(shutil.which, ["chromium", "chromium-browser", "google-chrome"])), None
)


class Refused(Exception):
    pass


class Browser:
    def __init__(self, process):
        self.process, self.unread, self.last_id = process, b"", 0

    def call(self, method, session=None, **params):
        self.last_id += 1
        request = {"id": self.last_id, "method": method, "params": params}
        if session:
            request["sessionId"] = session
        self.process.stdin.write(json.dumps(request).encode() + b"\0")
        while (reply := self.next_message()).get("id") != self.last_id:
            pass
        if "error" in reply:
            raise Refused(method, reply["error"])
        return reply["result"]

    def next_message(self):
        while b"\0" not in self.unread:
            more = self.process.stdout.read(1 << 16)
            assert more, "Chromium has stopped"
            self.unread += more
        message, self.unread = self.unread.split(b"\0", 1)
        return json.loads(message)


@contextmanager
def new_browser():
    with tempfile.TemporaryDirectory() as profile:
        flags = ["--headless", "--no-sandbox", "--no-proxy-server", "--disable-background-networking"]
        flags += ["--remote-debugging-pipe", f"--user-data-dir={profile}"]

        # It reads its commands from descriptor 3, and answers on 4.
        command = ["sh", "-c", 'exec "$@" 3<&0 4>&1 >/dev/null 2>&1', "sh", PROGRAM, *flags]
        with subprocess.Popen(command, stdin=subprocess.PIPE, stdout=subprocess.PIPE, bufsize=0) as process:
            browser = Browser(process)
            try:
                yield browser
            finally:
                browser.call("Browser.close")


class Tab:
    def __init__(self, browser, url):
        self.browser = browser
        self.id = browser.call("Target.createTarget", url=url)["targetId"]
        self.session = browser.call("Target.attachToTarget", targetId=self.id, flatten=True)["sessionId"]

    def call(self, method, **params):
        return self.browser.call(method, self.session, **params)

    def run(self, script):
        reply = self.call("Runtime.evaluate", expression=script, awaitPromise=True, returnByValue=True)
        if "exceptionDetails" in reply:
            raise Refused(script, reply["exceptionDetails"])
        return reply["result"].get("value")

    def until(self, script):
        """Gives the script's first true answer. It's refused while a page is being replaced."""
        deadline, answer = time.monotonic() + 60, None
        while time.monotonic() < deadline:
            try:
                if answer := self.run(script):
                    return answer
            except Refused as refusal:
                answer = refusal
            time.sleep(0.05)
        raise TimeoutError(script, answer, self.run("document.body.innerText"))

    def click(self, label):
        self.call("Page.bringToFront")
        x, y = self.until(f"""{{
            const control = [...document.querySelectorAll("a, button, input, textarea, summary, [role^=menuitem]")].find(
                it => it.checkVisibility({{ visibilityProperty: true }})
                    && (it.ariaLabel ?? it.labels?.[0]?.innerText ?? it.innerText).trim() === {json.dumps(label)})
            control.scrollIntoView({{ block: "center", behavior: "instant" }})
            const box = control.getBoundingClientRect(), middle = [box.x + box.width / 2, box.y + box.height / 2]

            // A screen that the server drew is busy until its script has taken over.
            const isReady = document.readyState === "complete" && !document.body.ariaBusy
            isReady && control.contains(document.elementFromPoint(...middle)) && middle
        }}""")
        for kind in ["mousePressed", "mouseReleased"]:
            self.call("Input.dispatchMouseEvent", type=kind, x=x, y=y, button="left", clickCount=1)

    def type(self, label, text):
        self.click(label)
        self.run("document.activeElement.select()")
        self.call("Input.insertText", text=text)

    def close(self):
        self.browser.call("Target.closeTarget", targetId=self.id)
