"""Opens the built site in Chromium, where frames and times come only when a test says."""
import atexit
import fcntl
import functools
import http.server
import json
import os
import pathlib
import shutil
import signal
import subprocess
import sys
import tempfile
import threading

FLAGS = ["--headless", "--remote-debugging-pipe", "--disable-background-networking",
         "--window-size=800,400"]

# Chromium's sandbox won't start for root.
if os.geteuid() == 0 or os.environ.get("STET_NO_BROWSER_SANDBOX"):
    FLAGS.append("--no-sandbox")

# This runs before the page does.
CONTROLS = """
const waiting = new Map();
let requests = 0;
requestAnimationFrame = run => (waiting.set(++requests, run), requests);
cancelAnimationFrame = request => waiting.delete(request);

const settle = () => new Promise(done => setTimeout(done));

async function frames(times) {
  for (const ms of times) {
    const due = [...waiting.values()];
    waiting.clear();
    for (const run of due) run(ms);
    await settle();
  }
}

// Returns whether the page kept the key from the browser.
async function press(key, ms, details) {
  const event = new KeyboardEvent("keydown", { key, bubbles: true, cancelable: true, ...details });
  Object.defineProperty(event, "timeStamp", { value: ms });
  document.querySelector("main").dispatchEvent(event);
  await settle();
  return event.defaultPrevented;
}

const pens = new Set(), { getContext } = HTMLCanvasElement.prototype;
HTMLCanvasElement.prototype.getContext = function (...options) {
  const pen = getContext.apply(this, options);
  pens.add(pen);
  return pen;
};

// This is what the browser does to every canvas when the GPU is reset, or its memory is taken.
async function loseCanvases() {
  for (const pen of [...pens]) {
    pen.canvas.dispatchEvent(new Event("contextlost"));
    pen.reset();
    pen.canvas.dispatchEvent(new Event("contextrestored"));
  }
  await settle();
}

// How much paint there is in each of 64 squares of each canvas, from 0 to 255.
function paint(selector) {
  return [...document.querySelectorAll(selector)].flatMap(canvas => {
    const size = canvas.width, squares = Array(64).fill(0);
    const { data } = canvas.getContext("2d").getImageData(0, 0, size, size);
    for (let at = 0; at < size * size; at++) {
      const [row, column] = [at / size, at % size].map(place => Math.floor(place * 8 / size));
      squares[row * 8 + column] += data[at * 4 + 3] * 64 / size / size;
    }
    return squares;
  });
}

async function loaded() {
  while (!document.querySelector("#begin") || waiting.size == 0) await settle();
}
"""


def find():
    named = os.environ.get("CHROME") or os.environ.get("CHROME_PATH")
    names = ["chromium", "chromium-browser", "google-chrome", "chrome-headless-shell"]
    return named or next(filter(None, map(shutil.which, names)), None)


# Opens the one tab that a script's tests share. Without Chromium, the script is skipped.
def open_tab():
    if not find():
        pathlib.Path(os.environ["SKIP_FILE"]).write_text("This needs Chromium.")
        sys.exit()

    # A page that hangs ends the script, and so Chromium too.
    signal.alarm(300)
    tab = Chromium(os.environ["SITE"])
    atexit.register(tab.close)
    return tab


class QuietHandler(http.server.SimpleHTTPRequestHandler):
    def log_message(self, *_):
        pass


class Chromium:
    def __init__(self, site):
        handler = functools.partial(QuietHandler, directory=site)
        self.server = http.server.ThreadingHTTPServer(("127.0.0.1", 0), handler)
        self.profile = tempfile.mkdtemp()

        # Chromium reads commands from descriptor 3, and replies on 4. It quits when they close.
        (its_input, commands), (replies, its_output) = os.pipe(), os.pipe()
        ends = [fcntl.fcntl(end, fcntl.F_DUPFD_CLOEXEC, 5) for end in (its_input, its_output)]
        self.process = subprocess.Popen(
            [find(), *FLAGS, f"--user-data-dir={self.profile}"],
            preexec_fn=lambda: (os.dup2(ends[0], 3), os.dup2(ends[1], 4)),
            close_fds=False, stdout=subprocess.DEVNULL, stderr=subprocess.DEVNULL)
        for end in [its_input, its_output, *ends]:
            os.close(end)

        self.commands, self.replies, self.unread, self.sent = commands, replies, b"", 0
        self.session, self.loads = None, set()
        threading.Thread(target=self.server.serve_forever, daemon=True).start()
        tab = self.call("Target.createTarget", url="about:blank")["targetId"]
        self.session = self.call("Target.attachToTarget", targetId=tab, flatten=True)["sessionId"]
        self.call("Page.enable")
        self.call("Page.setLifecycleEventsEnabled", enabled=True)
        self.call("Page.addScriptToEvaluateOnNewDocument", source=CONTROLS)

    def call(self, method, **params):
        self.sent += 1
        command = {"id": self.sent, "method": method, "params": params}
        if self.session:
            command["sessionId"] = self.session
        os.write(self.commands, json.dumps(command).encode() + b"\0")
        while (reply := self.next_reply()).get("id") != self.sent:
            pass
        assert "result" in reply, reply
        return reply["result"]

    def next_reply(self):
        while b"\0" not in self.unread:
            more = os.read(self.replies, 1 << 16)
            assert more, "Chromium has quit"
            self.unread += more
        text, self.unread = self.unread.split(b"\0", 1)
        reply = json.loads(text)
        if reply.get("method") == "Page.lifecycleEvent" and reply["params"]["name"] == "load":
            self.loads.add(reply["params"]["loaderId"])
        return reply

    def run(self, script):
        reply = self.call(
            "Runtime.evaluate", expression=script, awaitPromise=True, returnByValue=True)
        assert "exceptionDetails" not in reply, reply
        return reply["result"].get("value")

    # Each visit is a first one.
    def open_game(self, figure):
        origin = f"http://127.0.0.1:{self.server.server_port}"
        self.call("Storage.clearDataForOrigin", origin=origin, storageTypes="local_storage")
        load = self.call("Page.navigate", url=f"{origin}/?figure={figure}")
        while load["loaderId"] not in self.loads:
            self.next_reply()
        self.run("loaded()")

    def frames(self, *times_ms):
        self.run(f"frames({list(times_ms)})")

    def press(self, key, at_ms, **details):
        return self.run(f"press({json.dumps(key)}, {at_ms}, {json.dumps(details)})")

    # Plays on from one time to another, with no gap between frames that would count as a stall.
    def play(self, from_ms, to_ms):
        self.frames(*range(from_ms, to_ms, 120), to_ms)

    # Begins a dance at 0 ms on a first visit. A press is its time and its key, and then any other
    # details of its event. The key that begins the dance has no time.
    def dance(self, figure, until_ms, presses=(), start=("r",)):
        self.open_game(figure)
        now_ms = 0
        for at_ms, key, *details in [(0, *start), *presses]:
            self.play(now_ms, now_ms := at_ms)
            self.press(key, at_ms, **dict(*details))
        self.play(now_ms, until_ms)

    def text(self, selector):
        return self.run(f"document.querySelector('{selector}').innerText")

    def click(self, selector):
        self.run(f"document.querySelector('{selector}').click(); settle()")

    def close(self):
        self.process.terminate()
        self.process.wait()
        self.server.shutdown()
        shutil.rmtree(self.profile, ignore_errors=True)
