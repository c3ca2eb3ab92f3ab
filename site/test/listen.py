#!/usr/bin/env python3
"""Plays walks on the built page in Chromium, and checks the sound that comes out.

This only serves the page with ear.js in it, once for each of the scenarios in ear/scenarios.
They do the listening, and report what they found.
"""
import http.server
import json
import os
import queue
import shutil
import subprocess
import sys
import tempfile
import threading
from pathlib import Path
from urllib.parse import unquote

SCENARIOS = [
    "walkWithoutEcho",
    "walkWithEcho",
    "interruptions",
    "longSuspension",
    "scatteredSuspensions",
    "slowWaking",
    "refusedAudio",
]
SECONDS_ALLOWED = 240

site = Path(os.environ["SITE"])
reports = queue.Queue()


class Handler(http.server.SimpleHTTPRequestHandler):
    def __init__(self, *args):
        super().__init__(*args, directory=site)

    def do_GET(self):
        if self.path == "/ear.js" or self.path.startswith("/ear/"):
            self.reply("text/javascript", (Path(__file__).parent / self.path[1:]).read_text())
        elif self.path.startswith("/report?"):
            self.reply("text/plain", "")
            reports.put(json.loads(unquote(self.path.removeprefix("/report?"))))
        elif self.path.startswith("/?"):
            page = (site / "index.html").read_text()
            ear = '<script type="module" src="/ear.js"></script>'
            self.reply("text/html", page.replace("</title>", f"</title>{ear}"))
        else:
            super().do_GET()

    def reply(self, content_type, text):
        self.send_response(200)
        self.send_header("content-type", f"{content_type}; charset=utf-8")
        self.end_headers()
        self.wfile.write(text.encode())

    def log_message(self, *_):
        pass


def listen(address):
    chromium = os.environ.get("CHROME_PATH") or shutil.which("chromium") or "google-chrome"
    flags = ["--headless", "--disable-background-networking"]
    if os.environ.get("STET_NO_BROWSER_SANDBOX"):
        flags.append("--no-sandbox")
    with tempfile.TemporaryDirectory(ignore_cleanup_errors=True) as profile:
        browser = subprocess.Popen(
            [chromium, *flags, f"--user-data-dir={profile}", address],
            stdout=subprocess.DEVNULL,
            stderr=subprocess.DEVNULL,
        )
        try:
            return reports.get(timeout=SECONDS_ALLOWED)
        except queue.Empty:
            return {"heard": "nothing", "faults": ["the page never reported back"]}
        finally:
            browser.terminate()
            browser.wait()


def main():
    server = http.server.ThreadingHTTPServer(("127.0.0.1", 0), Handler)
    threading.Thread(target=server.serve_forever, daemon=True).start()
    fault_count = 0
    for scenario in SCENARIOS:
        report = listen(f"http://127.0.0.1:{server.server_port}/?scenario={scenario}")
        print(f"{scenario}: heard {report['heard']}")
        for fault in report["faults"]:
            print(f"  {fault}")
        fault_count += len(report["faults"])
    return 1 if fault_count else 0


sys.exit(main())
