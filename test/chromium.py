"""Drives Chromium through its debugging pipe, to read the colors that it really draws."""
import contextlib
import itertools
import json
import os
import shutil
import subprocess
import tempfile
import time
import typing

from running_server import PORT, skip

# The commonest colors in each box of a screenshot, each with its number of pixels.
COUNT_COLORS = """async (png, boxes, most) => {
  const image = await createImageBitmap(new Blob([Uint8Array.from(atob(png), c => c.charCodeAt(0))]))
  const canvas = new OffscreenCanvas(image.width, image.height).getContext("2d", { willReadFrequently: true })
  canvas.drawImage(image, 0, 0)
  return boxes.map(box => {
    const { data } = canvas.getImageData(...box.map(Math.round))
    const alike = Map.groupBy(new Uint32Array(data.buffer), pixel => pixel)
    return [...alike].sort((a, b) => b[1].length - a[1].length).slice(0, most)
      .map(([pixel, all]) => [[pixel & 255, pixel >> 8 & 255, pixel >> 16 & 255], all.length])
  })
}"""


class Device(typing.NamedTuple):
    width: int
    look: str
    forced_colors: bool
    font_size: int

    def __str__(self):
        return f"{self.look}{' and forced' * self.forced_colors}, size {self.font_size} at {self.width}"


class Tab:
    def __init__(self, commands, replies):
        self.commands, self.replies, self.unread, self.sent, self.session = commands, replies, b"", 0, {}
        target = self.send("Target.createTarget", url="about:blank")
        self.session = self.send("Target.attachToTarget", **target, flatten=True)

    def send(self, method, **params):
        self.sent += 1
        self.commands.write(json.dumps({"id": self.sent, "method": method, "params": params, **self.session}).encode() + b"\0")
        self.commands.flush()
        while True:
            while b"\0" not in self.unread:
                more = self.replies.read1()
                assert more, "Chromium has stopped"
                self.unread += more
            text, self.unread = self.unread.split(b"\0", 1)
            if (reply := json.loads(text)).get("id") == self.sent:
                assert "error" not in reply, reply
                return reply["result"]

    def run(self, function, *arguments):
        call = f"({function})(...{json.dumps(arguments)})"
        reply = self.send("Runtime.evaluate", expression=call, awaitPromise=True, returnByValue=True)
        assert "exceptionDetails" not in reply, reply
        return reply["result"].get("value")

    def wait_until(self, function, *arguments):
        deadline = time.monotonic() + 60
        while not self.run(function, *arguments):
            assert time.monotonic() < deadline, f"this never held: {function} for {arguments}"
            time.sleep(0.05)

    def wait_for(self, selector):
        self.wait_until("selector => !!document.querySelector(selector)", selector)

    def turn_on_switches(self):
        self.run("() => document.querySelectorAll('[role=switch]:not(:checked)').forEach(it => it.click())")
        self.wait_for("body:not(:has([role=switch]:not(:checked)))")

    def tick(self, names):
        for name in names.split():
            self.run("name => document.querySelector(`#square-${name}[aria-checked=false]`).click()", name)
            self.wait_for(f"#square-{name}[aria-checked=true]")

    def visit(self, path, showing):
        """The server draws the first screen. Until the page's script takes that over, a click may be lost and an edit is undone."""
        self.run("() => document.body.replaceChildren()")
        self.send("Page.navigate", url=f"http://127.0.0.1:{PORT}{path}")
        self.wait_for(showing)
        self.wait_until("() => document.readyState == 'complete' && !document.querySelector('#first-draw, body[aria-busy]')")
        self.wait_for(showing)

    def set_device(self, width, look, height=1000, forced_colors=False):
        self.send("Emulation.setDeviceMetricsOverride", width=width, height=height, deviceScaleFactor=1, mobile=False)
        features = {"prefers-color-scheme": look, "prefers-reduced-motion": "reduce", "forced-colors": "active" if forced_colors else "none"}
        self.send("Emulation.setEmulatedMedia", features=[{"name": name, "value": value} for name, value in features.items()])

    def set_font_size(self, pixels):
        """This is the browser's own setting, and not a zoom."""
        self.send("Page.setFontSizes", fontSizes={"standard": pixels})
        assert self.run("() => getComputedStyle(document.documentElement).fontSize") == f"{pixels}px"

    def on_each_device(self, widths=(360, 1280), forced_colors=(False,), font_sizes=(16,), height=1000):
        """Sets up each mix of these in turn, light and dark."""
        for device in itertools.starmap(Device, itertools.product(widths, ["light", "dark"], forced_colors, font_sizes)):
            self.set_device(device.width, device.look, height, device.forced_colors)
            self.set_font_size(device.font_size)
            yield device

    def scroll_to(self, selector):
        self.run("selector => document.querySelector(selector).scrollIntoView({ block: 'center', behavior: 'instant' })", selector)

    def boxes(self, selector):
        """Each match's left, top, width and height in the window."""
        return self.run("""selector => [...document.querySelectorAll(selector)]
          .map(it => it.getBoundingClientRect()).map(it => [it.x, it.y, it.width, it.height])""", selector)

    def color_counts(self, boxes, most=20):
        return self.run(COUNT_COLORS, self.send("Page.captureScreenshot", optimizeForSpeed=True)["data"], boxes, most)

    def colors(self, boxes):
        """The commonest color in each box, so that a count or an icon on it makes no difference."""
        return [counts[0][0] for counts in self.color_counts(boxes, most=1)]


@contextlib.contextmanager
def tab_with(cookie):
    names = [os.environ.get("CHROME_PATH"), os.environ.get("CHROME"), "chromium", "chromium-browser", "google-chrome"]
    program = next((name for name in names if name and shutil.which(name)), None) or skip("there's no Chromium")
    with tempfile.TemporaryDirectory(ignore_cleanup_errors=True) as profile:
        flags = ["--headless", "--remote-debugging-pipe", "--disable-background-networking", "--hide-scrollbars", f"--user-data-dir={profile}"]
        if os.geteuid() == 0:
            flags.append("--no-sandbox")  # Root can't start it otherwise.
        on_pipes = ["sh", "-c", 'exec "$@" 3<&0 4>&1 </dev/null >/dev/null 2>&1', "sh"]

        # It quits when its pipe is closed.
        with subprocess.Popen([*on_pipes, program, *flags], stdin=subprocess.PIPE, stdout=subprocess.PIPE) as browser:
            tab = Tab(browser.stdin, browser.stdout)
            name, value = cookie.split("=", 1)
            tab.send("Network.setCookie", name=name, value=value, url=f"http://127.0.0.1:{PORT}", secure=name.startswith("__"))
            yield tab
