"""Serves the built site and drives Chromium, for the things that a page test can't do:
kill the browser, read a color, and listen."""
import functools
import http.server
import json
import os
import shutil
import signal
import subprocess
import tempfile
import threading
import time


class QuietHandler(http.server.SimpleHTTPRequestHandler):
    def log_message(self, *_):
        pass


class Browser:
    """One tab on the game, in a new profile. Use it in a `with`."""

    def __enter__(self):
        handler = functools.partial(QuietHandler, directory=os.environ["SITE"])
        self.server = http.server.ThreadingHTTPServer(("127.0.0.1", 0), handler)
        threading.Thread(target=self.server.serve_forever, daemon=True).start()
        self.profile = tempfile.mkdtemp()
        self.start()
        return self

    def __exit__(self, *_):
        self.kill()
        self.server.shutdown()
        shutil.rmtree(self.profile, ignore_errors=True)

    def start(self):
        chromium = os.environ.get("CHROME_PATH") or "chromium"
        flags = [
            "--headless",
            "--no-sandbox",
            "--disable-background-networking",
            "--window-size=1280,800",
            "--remote-debugging-pipe",
            f"--user-data-dir={self.profile}",
        ]

        # Chromium takes commands on descriptor 3 and answers on 4. It exits if they close.
        self.process = subprocess.Popen(
            ["sh", "-c", 'exec "$@" 3<&0 4>&1 >/dev/null 2>&1', "sh", chromium, *flags],
            stdin=subprocess.PIPE,
            stdout=subprocess.PIPE,
            start_new_session=True,
        )
        self.last_id, self.session = 0, {}
        tab = self.call("Target.createTarget", url=f"http://127.0.0.1:{self.server.server_port}/")
        self.session = self.call("Target.attachToTarget", flatten=True, **tab)
        assert becomes_true(lambda: self.texts(".whereabouts")), "the page didn't open"

    def reload(self):
        self.evaluate("window.isStale = true")
        self.call("Page.reload")
        is_back = "!window.isStale && !!document.querySelector('.whereabouts')"
        assert becomes_true(lambda: self.evaluate(is_back)), "the page didn't reload"

    def prefer(self, feature, value):
        preference = {"name": f"prefers-{feature}", "value": value}
        self.call("Emulation.setEmulatedMedia", features=[preference])

    def kill(self):
        os.killpg(self.process.pid, signal.SIGKILL)
        self.process.wait()

    def call(self, method, **params):
        self.last_id += 1
        command = {"id": self.last_id, "method": method, "params": params, **self.session}
        self.process.stdin.write(json.dumps(command).encode() + b"\0")
        self.process.stdin.flush()
        while (reply := self.next_message()).get("id") != self.last_id:
            pass

        assert "result" in reply, reply
        return reply["result"]

    def next_message(self):
        message = bytearray()
        while (byte := self.process.stdout.read(1)) != b"\0":
            assert byte, "Chromium has gone"
            message += byte

        return json.loads(message)

    def evaluate(self, script):
        reply = self.call(
            "Runtime.evaluate", expression=script, returnByValue=True, awaitPromise=True
        )
        assert "exceptionDetails" not in reply, reply
        return reply["result"].get("value")

    def texts(self, selector):
        return self.evaluate(
            f"[...document.querySelectorAll({json.dumps(selector)})].map(it => it.textContent)"
        )

    def press(self, key, text=""):
        self.call("Input.dispatchKeyEvent", type="keyDown", key=key, text=text)
        self.call("Input.dispatchKeyEvent", type="keyUp", key=key)

    def click(self, selector):
        point = self.middle_of(selector)
        for kind in ["mousePressed", "mouseReleased"]:
            self.call("Input.dispatchMouseEvent", type=kind, button="left", clickCount=1, **point)

    def scroll(self, selector, pixels):
        point = self.middle_of(selector)
        self.call("Input.dispatchMouseEvent", type="mouseWheel", deltaX=0, deltaY=pixels, **point)

    def middle_of(self, selector):
        box = self.evaluate(
            f"document.querySelector({json.dumps(selector)}).getBoundingClientRect().toJSON()"
        )
        return {"x": box["x"] + box["width"] / 2, "y": box["y"] + box["height"] / 2}


def becomes_true(condition, seconds=30):
    deadline = time.monotonic() + seconds
    while not condition():
        if time.monotonic() > deadline:
            return False
        time.sleep(0.2)

    return True
