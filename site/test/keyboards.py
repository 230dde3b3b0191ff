#!/usr/bin/env python3
"""Plays the built page in Chromium with other keyboards than the US one, which test_tabs can't."""
import functools, http.server, json, os, shutil, signal, subprocess, tempfile, threading, time


class QuietHandler(http.server.SimpleHTTPRequestHandler):
    def log_message(self, *_):
        pass


class Tab:
    """A headless Chromium, which reads commands from descriptor 3 and answers on 4."""

    def __init__(self, profile):
        program = os.environ.get("CHROME_PATH") or os.environ.get("CHROME") or shutil.which("chromium")
        self.browser = subprocess.Popen(
            ["sh", "-c", 'exec "$@" 3<&0 4>&1 >/dev/null 2>&1', "sh", program, "--headless",
             "--no-sandbox", "--disable-background-networking", "--remote-debugging-pipe",
             f"--user-data-dir={profile}"],
            stdin=subprocess.PIPE, stdout=subprocess.PIPE)
        self.last_id, self.session = 0, {}

    def open(self, address):
        target = self.call("Target.createTarget", url=address)
        self.session = self.call("Target.attachToTarget", flatten=True, **target)

    def close(self):
        self.browser.stdin.close()
        self.browser.wait()

    def call(self, method, **params):
        self.last_id += 1
        command = {"id": self.last_id, "method": method, "params": params, **self.session}
        self.browser.stdin.write(json.dumps(command).encode() + b"\0")
        self.browser.stdin.flush()
        while True:
            reply = json.loads(b"".join(iter(self.next_byte, b"\0")))
            if reply.get("id") == self.last_id:
                return reply["result"]

    def next_byte(self):
        byte = self.browser.stdout.read(1)
        assert byte, "Chromium has gone"
        return byte

    def run(self, code):
        return self.call("Runtime.evaluate", expression=code, returnByValue=True)["result"].get("value")

    def key(self, motion, place, types):
        self.call("Input.dispatchKeyEvent", type=motion, code=place, key=types)

    def press(self, place, types):
        self.key("keyDown", place, types)
        self.key("keyUp", place, types)

    def expect(self, selector, wanted):
        """Waits until the elements that match have these labels."""
        code = f"[...document.querySelectorAll({json.dumps(selector)})].map(e => e.ariaLabel ?? e.textContent)"
        deadline = time.monotonic() + 20
        while (found := self.run(code)) != wanted:
            assert time.monotonic() < deadline, f"{selector}: expected {wanted}, but found {found}"
            time.sleep(0.05)


def play(tab):
    tab.expect(".title .primary", ["Go prospecting"])
    tab.run("document.querySelector('.title .primary').click()")
    tab.expect(".nearby button", ["Hook sack A", "Hook sack B", "Hook sack C"])

    tab.press("KeyE", ".")  # Dvorak
    tab.expect(".drop", ["Drop sack A"])
    tab.press("KeyE", "у")  # Russian
    tab.expect(".drop", ["Drop sack A", "Drop sack B"])

    tab.press("Digit1", "&")  # French
    tab.expect("[aria-pressed=true].peg", ["Hook 1, outer left: sack A"])

    tab.key("keyDown", "KeyD", "e")  # Dvorak
    tab.expect(".levers [aria-pressed=true]", ["Lean right"])
    tab.key("keyUp", "KeyD", "e")
    tab.expect(".levers [aria-pressed=true]", [])
    tab.expect(".nearby button", ["Hook sack C"])

    for dialogs in [["Paused"], [], ["Paused"]]:
        tab.press("KeyP", "з")  # Russian
        tab.expect("dialog[open]", dialogs)


signal.alarm(180)
handler = functools.partial(QuietHandler, directory=os.environ["SITE"])
server = http.server.ThreadingHTTPServer(("127.0.0.1", 0), handler)
threading.Thread(target=server.serve_forever, daemon=True).start()
with tempfile.TemporaryDirectory(ignore_cleanup_errors=True) as profile:
    tab = Tab(profile)
    try:
        tab.open(f"http://127.0.0.1:{server.server_port}/?canyon=5")
        play(tab)
    finally:
        tab.close()
