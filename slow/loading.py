#!/usr/bin/env python3
# Checks what Chromium shows of the SVG from the built program, $PROGRAM, when loading stalls.
import re
import sys
import threading
import time
from http.server import BaseHTTPRequestHandler, ThreadingHTTPServer
from pathlib import Path

import chromium

sys.path.append(str(Path(__file__).resolve().parent.parent / "test"))
from program import shatter
from scenes import example

files = {}


class Handler(BaseHTTPRequestHandler):
    def do_GET(self):
        text, stalls = files.get(self.path, ("", False))
        self.send_response_only(200)
        self.send_header("Content-Type", "image/svg+xml" if text.startswith("<svg") else "text/html")
        self.end_headers()
        self.wfile.write(text.encode())
        time.sleep(5 * stalls)


def served(text, stalls=False):
    path = f"/{len(files)}"
    files[path] = (text, stalls)
    return f"http://127.0.0.1:{server.server_port}{path}"


def in_object(text, stalls=False):
    return served(f'<!doctype html><object width="600" data="{served(text, stalls)}"></object>')


def in_image(text):
    return served(f'<!doctype html><img width="600" src="{served(text)}">')


def in_page(text, stalls=False):
    return served(f'<!doctype html><div style="width:600px">{text}', stalls)


server = ThreadingHTTPServer(("127.0.0.1", 0), Handler)
threading.Thread(target=server.serve_forever, daemon=True).start()

svg = shatter(example("opening")).stdout
scenery = re.match(r'.*id="shelf"[^>]*>', svg, re.DOTALL)[0] + "</svg>"
finished = re.sub(r"<(set|animate\w*) [^>]*>", "", svg)

with chromium.open_tab() as tab:
    for embed in [served, in_object, in_page]:
        bare = tab.picture(embed(scenery))
        for size in [len(svg) // 3, svg.rindex("</g>"), svg.rindex("</svg>")]:
            assert tab.picture(embed(svg[:size], stalls=True)) == bare, (embed.__name__, size)
        assert len({bare, tab.picture(embed(svg)), tab.picture(embed(finished))}) == 3

    # An SVG that's written into a page doesn't start until the rest of the page has loaded.
    assert tab.picture(in_page(svg, stalls=True)) == tab.picture(in_page(scenery))

# This setting turns animations off.
with chromium.open_tab("--blink-settings=imageAnimationPolicy=2") as tab:
    for embed in [served, in_object, in_image]:
        assert tab.picture(embed(svg)) == tab.picture(embed(finished)), embed.__name__
