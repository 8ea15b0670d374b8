// Runs in the page for saved_glass.py. It presses "Save the picture", and reports the colors of the
// glass in the PNG, and of the kaleidoscope on the page.
const { toBlob } = HTMLCanvasElement.prototype;
HTMLCanvasElement.prototype.toBlob = function (_download, ...options) {
  toBlob.call(this, report, ...options);
};

// A canvas is 300 by 150 until the kaleidoscope has been painted on it.
const lookForPattern = setInterval(() => {
  const canvas = document.querySelector(".reading .kaleidoscope");
  if (!canvas || canvas.width !== canvas.height) return;
  clearInterval(lookForPattern);
  document.querySelector(".keepsakes .primary").click();
}, 50);

async function report(png) {
  const saved = pattern(await createImageBitmap(png), 100, 80, 1000);
  const canvas = document.querySelector(".kaleidoscope");
  const shown = pattern(canvas, 0, 0, canvas.width);
  const found = {
    saved: glassOf(saved),
    shown: glassOf(shown),
    center: ring(saved, 45, 128),
    stitches: ring(saved, 430, 48),
  };
  fetch("/", { method: "POST", body: JSON.stringify(found) });
}

// Copies a square of an image to 1,000 pixels across, and returns a function that gives the color
// at an offset from its center.
function pattern(image, left, top, size) {
  const canvas = Object.assign(document.createElement("canvas"), { width: 1000, height: 1000 });
  const pen = canvas.getContext("2d");
  pen.drawImage(image, left, top, size, size, 0, 0, 1000, 1000);
  const { data } = pen.getImageData(0, 0, 1000, 1000);
  return (x, y) => {
    const at = 4 * (Math.floor(500 + y) * 1000 + Math.floor(500 + x));
    return [...data.slice(at, at + 3)];
  };
}

// Every fifth pixel each way, short of where a thread would run.
function glassOf(colorAt) {
  const colors = [];
  for (let y = -420; y <= 420; y += 5) {
    for (let x = -420; x <= 420; x += 5) {
      if (Math.hypot(x, y) <= 420) colors.push(colorAt(x, y));
    }
  }
  return colors;
}

// Divides a ring into steps, clockwise from the top, and looks a third of the way along each.
function ring(colorAt, radius, steps) {
  return Array.from({ length: steps }, (_, i) => {
    const angle = (2 * Math.PI * (i + 0.35)) / steps;
    return colorAt(radius * Math.sin(angle), -radius * Math.cos(angle));
  });
}
