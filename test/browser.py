"""Drives Chromium, for what a scene can't do: forced colors, pixels, and what's under a point."""
import fcntl
import json
import os
import select
import shutil
import subprocess
import sys
import tempfile

from served import PORT, eventually

# The request that follows other people's changes never ends, so it isn't counted.
COUNT_REQUESTS = """{
  const send = fetch
  window.requests = 0
  window.fetch = (address, options) => {
    const count = String(address).endsWith("/_calls/live") ? 0 : 1
    requests += count
    return send(address, options).finally(() => { requests -= count })
  }
}"""

# Resolves once the page has drawn whatever the last step changed, and nothing more is on its way.
SETTLED = """(async () => {
  for (let quiet = 0; quiet < 4; quiet++) {
    await new Promise(requestAnimationFrame)
    if (window.requests || document.getAnimations().some(it => it.playState == "running")) quiet = 0
  }
})()"""


def find_chromium():
    names = [os.environ.get("CHROME"), os.environ.get("CHROME_PATH")]
    names += ["chromium", "chromium-browser", "google-chrome", "chrome-headless-shell"]
    for name in names:
        if name and shutil.which(name):
            return name
    with open(os.environ["SKIP_FILE"], "w") as reason:
        reason.write("there's no Chromium")
    sys.exit(0)


class Browser:
    """One tab, which is signed in as `client` for as long as its `with` lasts."""

    def __init__(self, client):
        self.client, self.session, self.sent = client, None, 0

    def __enter__(self):
        self.profile = tempfile.TemporaryDirectory(ignore_cleanup_errors=True)
        flags = ["--headless", "--remote-debugging-pipe", f"--user-data-dir={self.profile.name}"]
        flags += ["--disable-background-networking", "--disable-component-update", "--lang=en-US"]
        if os.environ.get("STET_NO_BROWSER_SANDBOX"):
            flags.append("--no-sandbox")
        (its_input, self.commands), (self.replies, its_output) = os.pipe(), os.pipe()

        # Chromium reads commands from descriptor 3, and replies on 4.
        def connect():
            copies = [fcntl.fcntl(it, fcntl.F_DUPFD, 5) for it in (its_input, its_output)]
            for number, copy in enumerate(copies, start=3):
                os.dup2(copy, number)

        quiet = {"stdout": subprocess.DEVNULL, "stderr": subprocess.DEVNULL}
        command = [find_chromium(), *flags]
        self.process = subprocess.Popen(command, preexec_fn=connect, close_fds=False, **quiet)
        os.close(its_input)
        os.close(its_output)
        self.unread = b""

        tab = self.send("Target.createTarget", url="about:blank")
        self.session = self.send("Target.attachToTarget", flatten=True, **tab)["sessionId"]
        self.send("Page.enable")
        self.send("Page.addScriptToEvaluateOnNewDocument", source=COUNT_REQUESTS)
        name, value = self.client.cookie.split("=", 1)
        self.send("Network.setCookie", name=name, value=value, url=f"http://127.0.0.1:{PORT}")
        return self

    def __exit__(self, *_):
        self.process.terminate()
        self.process.wait()
        self.profile.cleanup()

    def send(self, method, **params):
        self.sent += 1
        message = {"id": self.sent, "method": method, "params": params}
        if self.session:
            message["sessionId"] = self.session
        os.write(self.commands, json.dumps(message).encode() + b"\0")
        reply = self.receive(lambda it: it.get("id") == self.sent)
        assert "error" not in reply, (method, reply)
        return reply["result"]

    def receive(self, is_wanted):
        while True:
            while b"\0" not in self.unread:
                assert select.select([self.replies], [], [], 60)[0], "Chromium doesn't answer"
                received = os.read(self.replies, 1 << 20)
                assert received, "Chromium has stopped"
                self.unread += received
            text, self.unread = self.unread.split(b"\0", 1)
            if is_wanted(message := json.loads(text)):
                return message

    def run(self, script):
        options = {"awaitPromise": True, "returnByValue": True}
        reply = self.send("Runtime.evaluate", expression=script, **options)
        assert "exceptionDetails" not in reply, reply
        return reply["result"].get("value")

    def visit(self, path, selector):
        """Opens a page, and waits until it has something that `selector` matches."""
        self.send("Page.navigate", url=f"http://127.0.0.1:{PORT}{path}")
        self.receive(lambda it: it.get("method") == "Page.loadEventFired")
        eventually(lambda: self.run(f"[...document.querySelectorAll({selector!r})].map(_ => 1)")[0])
        self.run(SETTLED)

    def resize(self, width, height, pixel_ratio=1):
        size = {"width": width, "height": height, "deviceScaleFactor": pixel_ratio}
        self.send("Emulation.setDeviceMetricsOverride", mobile=False, **size)
        self.run(SETTLED)

    def set_colors(self, scheme, is_forced):
        features = {
            "prefers-color-scheme": scheme,
            "forced-colors": "active" if is_forced else "none",
        }
        settings = [{"name": name, "value": value} for name, value in features.items()]
        self.send("Emulation.setEmulatedMedia", features=settings)
        self.run(SETTLED)

    def boxes(self, selector):
        """Where each match is in the window, as its x, y, width and height."""
        return self.run(f"""[...document.querySelectorAll({selector!r})]
            .map(it => it.getBoundingClientRect()).map(it => [it.x, it.y, it.width, it.height])""")

    def pixels(self, box):
        """The red, green and blue of each pixel in a box of the window, row by row."""
        clip = dict(zip(["x", "y", "width", "height"], box), scale=1)
        png = self.send("Page.captureScreenshot", clip=clip)["data"]
        values = self.run(f"""(async () => {{
            const bytes = Uint8Array.from(atob({png!r}), it => it.charCodeAt(0))
            const image = await createImageBitmap(new Blob([bytes]))
            const canvas = new OffscreenCanvas(image.width, image.height).getContext("2d")
            canvas.drawImage(image, 0, 0)
            return [...canvas.getImageData(0, 0, image.width, image.height).data]
        }})()""")
        return [tuple(values[at : at + 3]) for at in range(0, len(values), 4)]
