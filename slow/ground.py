#!/usr/bin/env python3
# Checks that Chromium draws an even ground for the built program, $PROGRAM.
import json
import sys
from pathlib import Path

import chromium

sys.path.append(str(Path(__file__).resolve().parent.parent / "test"))
from program import shatter

# Counts the pixels that let the wall through, though all that's near them is ground.
COUNT_SPECKS = """async text => {
  document.body.innerHTML = text
  const svg = document.querySelector("svg"), ground = svg.querySelector("#bed")
  svg.replaceChildren(ground)
  const image = new Image()
  image.src = "data:image/svg+xml," + encodeURIComponent(svg.outerHTML)
  await image.decode()
  const canvas = new OffscreenCanvas(1920, 1080).getContext("2d")
  canvas.drawImage(image, 0, 0)

  const pixels = canvas.getImageData(0, 0, 1920, 1080).data, view = svg.viewBox.baseVal, scale = view.width / 1920
  const isGround = (x, y) => ground.isPointInFill(new DOMPoint(view.x + x * scale, view.y + y * scale))
  const near = Array.from({length: 17}, (_, step) => step / 4 - 1.5)
  let count = 0
  for (let y = 0; y < 1080; y++) for (let x = 0; x < 1920; x++) {
    const alpha = pixels[4 * (1920 * y + x) + 3]
    count += 0 < alpha && alpha < 245 && near.every(dx => near.every(dy => isGround(x + dx, y + dy)))
  }
  return count
}"""

OUTLINES = [
    "M0 30H200A100 100 0 0 1 298 147A70 70 0 1 1 275 82A100 100 0 1 1 210 58H510V-2H210"
    "A160 160 0 1 0 313 36A130 130 0 1 0 358 158A160 160 0 0 0 200-30H0Z",
    "M0 0C100-60 200 60 400 0V60C200 120 100 0 0 60Z M-90 30a60 60 0 0 0 120 0a60 60 0 0 0-120 0",
    "M0-120 70 97-114-37 114-37-70 97Z",
    "M0 0 600 70 590 190-10 120-5 60 540 123-5 60Z",
    "M0 0H200L230 90H0Z M200 0H400V90H230Z",
    "M0 0H300V100H0Z M100 0 150 50 200 100 M10 10 110 19.64 290 37",
]

with chromium.open_tab() as tab:
    counts = []
    for outline in OUTLINES:
        plate = {"pattern": "delft", "diameter": 100, "impacts": [[1, 2]]}
        scene = {"plates": [plate], "outline": outline, "film": {"frame": [1920, 1080]}}
        still = shatter(scene, "--at", "99").stdout
        counts.append(tab.evaluate(f"({COUNT_SPECKS})({json.dumps(still)})"))
    assert not any(counts), counts
