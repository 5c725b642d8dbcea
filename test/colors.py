#!/usr/bin/env python3
"""Checks that on the opening page, each chart draws today in gray and the proposal in blue.

A page test can only read a canvas's colors, so this asks Chromium about the built site.
"""
import colorsys
import html
import http.server
import json
import os
import re
import shutil
import subprocess
import sys
import tempfile
import threading

# Each chart's marks, and the property that colors them. PLAN stands for "today" or "proposal".
MARKS = {
    "walkers": [
        ("#road-PLAN .slow", "stroke"),
        ("#road-PLAN .brisk", "stroke"),
        ("#road-PLAN .walk-signal", "stroke"),
        ("#road-PLAN .traffic", "stroke"),
        ("#labels-PLAN .wait", "stroke"),
        ("#labels-PLAN .name", "fill"),
        ("#labels-PLAN .callout", "fill"),
    ],
    "cars": [
        ("#cars-PLAN .cars", "stroke"),
        ("#cars-PLAN .followed", "stroke"),
        ("#cars-PLAN .red", "stroke"),
        ("#cars-PLAN .band", "fill"),
    ],
    "queues": [
        ("[id^=queue-PLAN] .queue", "fill"),
        ("[id^=queue-PLAN] .red", "stroke"),
        (".marked.PLAN", "fill"),
    ],
}

CHECKS = [
    (f"#{chart}-chart {selector.replace('PLAN', plan)}", paint, color)
    for chart, marks in MARKS.items()
    for selector, paint in marks
    for plan, color in [("today", "gray"), ("proposal", "blue")]
] + [
    # On the opening page, only one plan has these.
    ("#walkers-chart #road-today .exposed", "stroke", "gray"),
    ("#walkers-chart .marked.today", "fill", "gray"),
    ("#queues-chart [id^=queue-proposal] .queue", "stroke", "blue"),
    ("#queues-chart .left-behind circle", "stroke", "blue"),
    ("#queues-chart .callout", "fill", "blue"),
]

# Opens the page in a frame, and writes out the colors of the marks that each check matches.
PROBE = """<!doctype html>
<iframe src="/" width="1280" height="900"></iframe>
<pre></pre>
<script>
  const timer = setInterval(() => {
    const page = frames[0]
    if (!page.document.querySelector("#queues-chart")) return
    clearInterval(timer)
    const colors = CHECKS.map(([selector, paint]) =>
      [...page.document.querySelectorAll(selector)].map(mark => page.getComputedStyle(mark)[paint]))
    document.querySelector("pre").textContent = JSON.stringify(colors)
  }, 100)
</script>
""".replace("CHECKS", json.dumps(CHECKS))


class Site(http.server.SimpleHTTPRequestHandler):
    def __init__(self, *args):
        super().__init__(*args, directory=os.environ["SITE"])

    def do_GET(self):
        if self.path != "/probe":
            return super().do_GET()
        self.send_response(200)
        self.send_header("Content-Type", "text/html")
        self.end_headers()
        self.wfile.write(PROBE.encode())

    def log_message(self, *args):
        pass


def find_chromium():
    names = [os.environ.get("CHROME"), os.environ.get("CHROME_PATH")]
    for name in names + ["chrome-headless-shell", "chromium", "chromium-browser", "google-chrome"]:
        if name and shutil.which(name):
            return name
    sys.exit("Chromium isn't on the PATH, and CHROME_PATH doesn't name it.")


def read_colors():
    server = http.server.ThreadingHTTPServer(("127.0.0.1", 0), Site)
    threading.Thread(target=server.serve_forever, daemon=True).start()
    with tempfile.TemporaryDirectory(ignore_cleanup_errors=True) as profile:
        command = [find_chromium(), "--headless", f"--user-data-dir={profile}"]
        if os.environ.get("STET_NO_BROWSER_SANDBOX") == "1":
            command.append("--no-sandbox")
        address = f"http://127.0.0.1:{server.server_port}/probe"
        command += ["--disable-background-networking", "--virtual-time-budget=10000", "--dump-dom", address]
        run = subprocess.run(command, capture_output=True, text=True, timeout=120)

    found = re.search("<pre>(.+)</pre>", run.stdout)
    if not found:
        sys.exit(f"The page drew no charts.\n{run.stderr}")
    return json.loads(html.unescape(found[1]))


def name_of(color):
    """Goes by how a color looks, and not by the style sheet, whose own values could be swapped."""
    channels = re.fullmatch(r"rgb\((\d+), (\d+), (\d+)\)", color)
    if not channels:
        return color
    hue, lightness, saturation = colorsys.rgb_to_hls(*(int(it) / 255 for it in channels.groups()))
    if 0.3 < lightness < 0.7:
        if saturation < 0.1:
            return "gray"
        if saturation > 0.6 and 205 < hue * 360 < 245:
            return "blue"
    return color


def main():
    faults = []
    for (selector, paint, expected), colors in zip(CHECKS, read_colors(), strict=True):
        names = sorted({name_of(color) for color in colors})
        if names != [expected]:
            faults.append(f"{selector}: its {paint} should be {expected}, and is {', '.join(names) or 'missing'}.")
    if faults:
        sys.exit("\n".join(faults))
    print(f"All {len(CHECKS)} kinds of mark have their plan's color.")


main()
