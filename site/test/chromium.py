"""Runs JavaScript cases against the built game, in Chromium. The scripts beside this one share it."""
import functools
import http.server
import json
import os
import pathlib
import shutil
import signal
import subprocess
import sys
import tempfile
import threading

HERE = pathlib.Path(__file__).parent
SECONDS_ALLOWED = 600


class QuietHandler(http.server.SimpleHTTPRequestHandler):
    def log_message(self, *_):
        pass


class Chromium:
    """One tab, driven over the DevTools pipe."""

    def __init__(self, profile):
        program = os.environ.get("CHROME_PATH") or os.environ.get("CHROME") or shutil.which("chromium")
        if not program:
            sys.exit("Chromium isn't on the PATH, and CHROME_PATH isn't set.")

        # It reads commands from descriptor 3 and answers on 4. Its sandbox won't start as root.
        self.process = subprocess.Popen(
            ["sh", "-c", 'exec "$@" 3<&0 4>&1 </dev/null >/dev/null 2>&1', "sh", program, "--headless",
             "--no-sandbox", "--mute-audio", "--disable-background-networking",
             "--remote-debugging-pipe", f"--user-data-dir={profile}"],
            stdin=subprocess.PIPE, stdout=subprocess.PIPE)
        self.session = {}
        target = self.call("Target.createTarget", url="about:blank")
        self.session = self.call("Target.attachToTarget", flatten=True, **target)
        self.call("Page.enable")

    def receive(self, is_wanted):
        while True:
            text = bytearray()
            while (byte := self.process.stdout.read(1)) != b"\0":
                if not byte:
                    sys.exit("Chromium stopped.")
                text += byte
            if is_wanted(message := json.loads(text)):
                return message

    def call(self, method, **params):
        command = {"id": 1, "method": method, "params": params, **self.session}
        self.process.stdin.write(json.dumps(command).encode() + b"\0")
        self.process.stdin.flush()
        reply = self.receive(lambda message: "id" in message)
        if "error" in reply:
            sys.exit(f"{method}: {reply['error']}")
        return reply["result"]

    def visit(self, address, width=1280, height=800):
        self.call("Emulation.setDeviceMetricsOverride", width=width, height=height,
                  deviceScaleFactor=1, mobile=False)
        self.call("Page.navigate", url=address)
        self.receive(lambda message: message.get("method") == "Page.loadEventFired")

    def evaluate(self, expression):
        reply = self.call("Runtime.evaluate", expression=expression, awaitPromise=True, returnByValue=True)
        if "exceptionDetails" in reply:
            sys.exit(json.dumps(reply["exceptionDetails"]))
        return reply["result"].get("value")

    def close(self):
        self.process.terminate()
        self.process.wait()


def run_case(chromium, index):
    """Makes each DevTools call that the case asks for, and returns its faults."""
    report = chromium.evaluate(f"startCase({index})")
    while "faults" not in report:
        answer = chromium.call(report["method"], **report["params"])
        report = chromium.evaluate(f"resumeCase({json.dumps(answer)})")
    return report["faults"]


def run_cases(chromium, address, files):
    """Gives each case a fresh page, and returns whether they all passed."""
    source = "\n".join((HERE / name).read_text() for name in ["helpers.js", *files])
    chromium.call("Page.addScriptToEvaluateOnNewDocument", source=source)
    chromium.visit(address)
    passed = True
    for index, (title, size) in enumerate(chromium.evaluate("cases.map(it => [it.title, it.size])")):
        chromium.visit(address, *size)
        faults = run_case(chromium, index)
        print("\n    ".join([f"{'FAILED' if faults else 'passed'}: {title}"] + faults), flush=True)
        passed = passed and not faults
    return passed


def run(*files):
    """Runs the cases in these files, and returns the exit code."""
    signal.signal(signal.SIGALRM, lambda *_: sys.exit("The cases ran out of time."))
    signal.alarm(SECONDS_ALLOWED)
    handler = functools.partial(QuietHandler, directory=os.environ["SITE"])
    server = http.server.ThreadingHTTPServer(("127.0.0.1", 0), handler)
    threading.Thread(target=server.serve_forever, daemon=True).start()
    with tempfile.TemporaryDirectory(ignore_cleanup_errors=True) as profile:
        chromium = Chromium(profile)
        try:
            return 0 if run_cases(chromium, f"http://127.0.0.1:{server.server_port}/", files) else 1
        finally:
            chromium.close()
