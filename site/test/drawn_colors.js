// The half of drawn_colors.py that runs in the page.

// Hides the pins and the photos, which aren't checked, and says where each screen is.
function bareScreens() {
  for (const extra of document.querySelectorAll(".pin, .photo")) extra.style.display = "none";
  const boxes = {};
  for (const drawing of document.querySelectorAll(".phone > svg")) {
    drawing.style.borderRadius = "0";
    const { x, y, width, height } = drawing.getBoundingClientRect();
    boxes[drawing.closest("figure").id] = { x, y, width, height };
  }
  return boxes;
}

// Presses each problem's close-up, and notes what the page then rings.
async function checkedPlaces() {
  const places = [];
  for (const problem of document.querySelectorAll(".problem")) {
    problem.querySelector(".close-up").click();
    while (!problem.classList.contains("current")) await new Promise(requestAnimationFrame);
    const pair = problem.querySelector("h3 span:last-child").textContent.split(" is too faint on ");
    for (const ring of document.querySelectorAll(".phone .problem-ring")) {
      const area = ["x", "y", "width", "height"].map((name) => Number(ring.getAttribute(name)));
      places.push({ screen: ring.closest("figure").id, pair, area });
    }
  }
  return places;
}

// Finds where two of the known colors touch, and any patch of a color that's none of them.
async function readPixels(png, known, zoom) {
  const bytes = Uint8Array.from(atob(png), (character) => character.charCodeAt(0));
  const picture = await createImageBitmap(new Blob([bytes]));
  const { width, height } = picture;
  const pen = new OffscreenCanvas(width, height).getContext("2d");
  pen.drawImage(picture, 0, 0);
  const pixels = new DataView(pen.getImageData(0, 0, width, height).data.buffer);
  const at = (x, y) => pixels.getUint32(4 * (y * width + x)) >>> 8;
  const hex = (color) => "#" + color.toString(16).padStart(6, "0");
  const solid = new Set(known.map((color) => parseInt(color.slice(1), 16)));

  // An edge is smoothed, so a color touches the next solid one that's up to three pixels on.
  const reach = 3;
  const margin = 2 * zoom;
  const touches = new Map();
  const strangers = new Set();
  for (let y = margin; y < height - margin; y++) {
    for (let x = margin; x < width - margin; x++) {
      const color = at(x, y);
      if (!solid.has(color)) {
        const isPatch = [0, 1, 2].every((i) => [0, 1, 2].every((j) => at(x + i, y + j) == color));
        if (isPatch) strangers.add(hex(color));
        continue;
      }
      for (const [across, down] of [[1, 0], [0, 1]]) {
        let step = 1;
        while (step < reach && !solid.has(at(x + step * across, y + step * down))) step++;
        const other = at(x + step * across, y + step * down);
        if (other == color || !solid.has(other)) continue;
        const colors = [hex(color), hex(other)];
        const touch = { colors, x: Math.round(x / zoom), y: Math.round(y / zoom) };
        touches.set(JSON.stringify(touch), touch);
      }
    }
  }
  return { touches: [...touches.values()], strangers: [...strangers] };
}
