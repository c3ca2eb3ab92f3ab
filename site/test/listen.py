#!/usr/bin/env python3
"""Plays walks on the built page in Chromium, and checks the sound that comes out.

This only serves the page with ear.js in it, which does the listening and reports what it found.
"""
import http.server
import json
import os
import queue
import shutil
import subprocess
import sys
import tempfile
import threading
from pathlib import Path
from urllib.parse import unquote

# The fastest pace has the shortest notes. The slowest shows that lengths follow the pace.
# The first walk loses its last note, so it has no echo.
WALKS = [
    "carol=3&pace=Stride",
    "carol=9&pace=Amble&echoed",
    "carol=9&pace=Amble&interrupted",
    "carol=9&pace=Walk&suspended",
    "carol=9&pace=Stride&scattered",
    "carol=9&pace=Amble&waking",
    "carol=9&pace=Walk&refused",
]
SECONDS_ALLOWED = 240

site = Path(os.environ["SITE"])
reports = queue.Queue()


class Handler(http.server.SimpleHTTPRequestHandler):
    def __init__(self, *args):
        super().__init__(*args, directory=site)

    def do_GET(self):
        if self.path == "/ear.js":
            self.reply("text/javascript", Path(__file__).with_name("ear.js").read_text())
        elif self.path.startswith("/report?"):
            self.reply("text/plain", "")
            reports.put(json.loads(unquote(self.path.removeprefix("/report?"))))
        elif self.path.startswith("/?"):
            page = (site / "index.html").read_text()
            self.reply("text/html", page.replace("</title>", '</title><script src="/ear.js"></script>'))
        else:
            super().do_GET()

    def reply(self, content_type, text):
        self.send_response(200)
        self.send_header("content-type", f"{content_type}; charset=utf-8")
        self.end_headers()
        self.wfile.write(text.encode())

    def log_message(self, *_):
        pass


def listen(address):
    chromium = os.environ.get("CHROME_PATH") or shutil.which("chromium") or "google-chrome"
    flags = ["--headless", "--disable-background-networking"]
    if os.environ.get("STET_NO_BROWSER_SANDBOX"):
        flags.append("--no-sandbox")
    with tempfile.TemporaryDirectory(ignore_cleanup_errors=True) as profile:
        browser = subprocess.Popen(
            [chromium, *flags, f"--user-data-dir={profile}", address],
            stdout=subprocess.DEVNULL,
            stderr=subprocess.DEVNULL,
        )
        try:
            return reports.get(timeout=SECONDS_ALLOWED)
        except queue.Empty:
            return {"heard": "nothing", "faults": ["the page never reported back"]}
        finally:
            browser.terminate()
            browser.wait()


def main():
    server = http.server.ThreadingHTTPServer(("127.0.0.1", 0), Handler)
    threading.Thread(target=server.serve_forever, daemon=True).start()
    fault_count = 0
    for walk in WALKS:
        report = listen(f"http://127.0.0.1:{server.server_port}/?{walk}")
        print(f"{walk}: heard {report['heard']}")
        for fault in report["faults"]:
            print(f"  {fault}")
        fault_count += len(report["faults"])
    return 1 if fault_count else 0


sys.exit(main())
