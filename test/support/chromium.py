"""Drives the built site in a real Chromium, for what Stet's page tests can't do to a browser."""
import contextlib
import functools
import http.server
import json
import os
import select
import shutil
import signal
import subprocess
import tempfile
import threading
import time

PATIENCE = 40  # In seconds.


class QuietHandler(http.server.SimpleHTTPRequestHandler):
    def log_message(self, *_):
        pass


@contextlib.contextmanager
def served_site():
    """Gives the address of the built site."""
    handler = functools.partial(QuietHandler, directory=os.environ["SITE"])
    with http.server.ThreadingHTTPServer(("127.0.0.1", 0), handler) as server:
        threading.Thread(target=server.serve_forever, daemon=True).start()
        yield f"http://127.0.0.1:{server.server_port}/"
        server.shutdown()


class Browser:
    """One tab of a Chromium with a new profile, which lasts through `kill` and `start`."""

    def __enter__(self):
        self.profile = tempfile.mkdtemp()
        self.start()
        return self

    def __exit__(self, *_):
        self.kill()
        shutil.rmtree(self.profile, ignore_errors=True)

    def start(self):
        program = os.environ.get("CHROME_PATH") or os.environ.get("CHROME") or "chromium"
        flags = ["--headless", "--remote-debugging-pipe", "--window-size=1400,1600"]
        flags.append(f"--user-data-dir={self.profile}")
        if os.geteuid() == 0:
            flags.append("--no-sandbox")  # It won't start as root without this.

        # Chromium reads its commands from descriptor 3, and answers on 4.
        self.process = subprocess.Popen(
            ["sh", "-c", 'exec "$@" 3<&0 4>&1 </dev/null >/dev/null', "sh", program, *flags],
            stdin=subprocess.PIPE, stdout=subprocess.PIPE, stderr=subprocess.DEVNULL,
            bufsize=0, start_new_session=True,
        )
        self.unread, self.last_id, self.session = b"", 0, None
        target = self.call("Target.createTarget", url="about:blank")["targetId"]
        self.session = self.call("Target.attachToTarget", targetId=target, flatten=True)["sessionId"]
        self.call("Emulation.setFocusEmulationEnabled", enabled=True)

    def kill(self):
        """Ends all of this browser's processes at once, with no warning."""
        os.killpg(self.process.pid, signal.SIGKILL)
        self.process.wait()

    def call(self, method, **params):
        self.last_id += 1
        command = {"id": self.last_id, "method": method, "params": params}
        if self.session:
            command["sessionId"] = self.session
        self.process.stdin.write(json.dumps(command).encode() + b"\0")
        while True:
            while b"\0" not in self.unread:
                assert select.select([self.process.stdout], [], [], PATIENCE)[0], f"{method} hung"
                more = self.process.stdout.read(1 << 20)
                assert more, "Chromium has stopped"
                self.unread += more
            message, self.unread = self.unread.split(b"\0", 1)
            reply = json.loads(message)
            if reply.get("id") == self.last_id:
                assert "error" not in reply, reply
                return reply["result"]

    def evaluate(self, script):
        reply = self.call("Runtime.evaluate", expression=script, returnByValue=True, awaitPromise=True)
        assert "exceptionDetails" not in reply, reply
        return reply["result"].get("value")

    def wait_for(self, script):
        deadline = time.monotonic() + PATIENCE
        while not (found := self.evaluate(script)):
            assert time.monotonic() < deadline, f"never true: {script}"
            time.sleep(0.05)
        return found

    def visit(self, address, shows=".app"):
        """Loads a new document, and waits until it has a match for `shows`."""
        self.evaluate("window.is_old = true")
        self.call("Page.navigate", url=address)
        self.wait_for(f"!window.is_old && document.querySelector({json.dumps(shows)}) !== null")

    def click(self, label):
        """Clicks the control that has this label or text, once there is one."""
        x, y = self.wait_for(f"""(() => {{
          const found = [...document.querySelectorAll('button, [aria-label]')].find(
            it => (it.ariaLabel ?? it.textContent.trim()) === {json.dumps(label)})
          found?.scrollIntoView({{block: 'center'}})
          const box = found?.getBoundingClientRect()
          return box && [box.x + box.width / 2, box.y + box.height / 2]
        }})()""")
        for kind in ["mousePressed", "mouseReleased"]:
            self.call("Input.dispatchMouseEvent", type=kind, x=x, y=y, button="left", clickCount=1)
        self.evaluate("new Promise(done => requestAnimationFrame(() => requestAnimationFrame(done)))")

    def texts(self, selector):
        """The text of each match, or its value if it's a field."""
        matches = f"[...document.querySelectorAll({json.dumps(selector)})]"
        return self.evaluate(f"{matches}.map(it => it.matches('input') ? it.value : it.textContent)")

    def expect(self, selector, wanted):
        """Waits for the matches to have these texts."""
        deadline = time.monotonic() + PATIENCE
        while (found := self.texts(selector)) != wanted:
            assert time.monotonic() < deadline, f"{selector} has {found}, and not {wanted}"
            time.sleep(0.02)

    def boxes(self, selector):
        """Each match's left, top, right and bottom."""
        matches = f"[...document.querySelectorAll({json.dumps(selector)})]"
        edges = "it => (({left, top, right, bottom}) => [left, top, right, bottom])(it.getBoundingClientRect())"
        return [[round(edge) for edge in box] for box in self.evaluate(f"{matches}.map({edges})")]

    def colors(self, points):
        """The red, green and blue that the window shows at each point."""
        picture = self.call("Page.captureScreenshot")["data"]
        return self.evaluate(f"""(async () => {{
          const bytes = Uint8Array.from(atob('{picture}'), it => it.charCodeAt(0))
          const picture = await createImageBitmap(new Blob([bytes]))
          const pen = new OffscreenCanvas(picture.width, picture.height).getContext('2d')
          pen.drawImage(picture, 0, 0)
          return {json.dumps(points)}.map(([x, y]) => [...pen.getImageData(x, y, 1, 1).data.slice(0, 3)])
        }})()""")
