// Runs in the page for saved_glass.py. It finds the colors of the glass in the saved PNG, and of
// the kaleidoscope on the page.

// A canvas is 300 by 150 until the kaleidoscope has been painted on it.
function isPatternPainted() {
  const canvas = document.querySelector(".reading .kaleidoscope");
  return canvas.width === canvas.height;
}

async function readGlass() {
  const saved = pattern((await savePicture()).image, 100, 80, 1000);
  const canvas = document.querySelector(".kaleidoscope");
  const shown = pattern(canvas, 0, 0, canvas.width);
  return {
    saved: glassOf(saved),
    shown: glassOf(shown),
    center: ring(saved, 45, 128),
    stitches: ring(saved, 430, 48),
    savedThreads: threadsOf(saved),
    shownThreads: threadsOf(shown),
    circles: circles(),
  };
}

// Copies a square of an image to 1,000 pixels across, and returns a function that gives the color
// at an offset from its center.
function pattern(image, left, top, size) {
  const canvas = Object.assign(document.createElement("canvas"), { width: 1000, height: 1000 });
  const pen = canvas.getContext("2d");
  pen.drawImage(image, left, top, size, size, 0, 0, 1000, 1000);
  const { data } = pen.getImageData(0, 0, 1000, 1000);
  return (x, y) => {
    const at = 4 * (Math.floor(500 + y) * 1000 + Math.floor(500 + x));
    return [...data.slice(at, at + 3)];
  };
}

// The colors of the beads on each of the fortune's dilemmas.
function circles() {
  return [...document.querySelectorAll(".dilemma")].map((card) =>
    [...card.querySelectorAll(".citation")].map((bead) => bead.style.getPropertyValue("--bead")),
  );
}

// The stitches where each dilemma's ring should be. Six fill the band from 436.5 pixels in to 358.5.
function threadsOf(colorAt) {
  const found = circles();
  const width = 78 / Math.max(6, found.length);
  return found.map(({ length }, i) =>
    stitchesAt(colorAt, 436.5 - width * (i + 0.5), Math.floor(48 / length) * length),
  );
}

// A thread starts at the right, less a sixteenth of a turn for each choice. Most pixels of a thin
// stitch blend with the dark under it, so this takes the lightest along each.
function stitchesAt(colorAt, radius, count) {
  const spin = JSON.parse(localStorage.somedays).choices.length / 16;
  const light = ([red, green, blue]) => red + green + blue;
  return Array.from({ length: count }, (_, i) => {
    const along = Array.from({ length: 24 }, (_, step) => {
      const angle = 2 * Math.PI * ((i + step / 32) / count - spin);
      return colorAt(radius * Math.cos(angle), radius * Math.sin(angle));
    });
    return along.reduce((a, b) => (light(a) < light(b) ? b : a));
  });
}

// Every fifth pixel each way, short of where a thread would run.
function glassOf(colorAt) {
  const colors = [];
  for (let y = -420; y <= 420; y += 5) {
    for (let x = -420; x <= 420; x += 5) {
      if (Math.hypot(x, y) <= 420) colors.push(colorAt(x, y));
    }
  }
  return colors;
}

// Divides a ring into steps, clockwise from the top, and looks a third of the way along each.
function ring(colorAt, radius, steps) {
  return Array.from({ length: steps }, (_, i) => {
    const angle = (2 * Math.PI * (i + 0.35)) / steps;
    return colorAt(radius * Math.sin(angle), -radius * Math.cos(angle));
  });
}
