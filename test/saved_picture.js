// Runs in the page for saved_picture.py. It finds the lines of text on the canvas that's saved,
// whether the PNG really shows each of them, and the colors round the pattern's rim.
const linesOn = new Map();

const { fillText } = CanvasRenderingContext2D.prototype;
CanvasRenderingContext2D.prototype.fillText = function (text, x, y) {
  const { canvas, font, fillStyle, textAlign, textBaseline } = this;
  const style = { font, fillStyle, textAlign, textBaseline };
  const line = { text, x, y, style, transform: this.getTransform() };
  linesOn.set(canvas, [...(linesOn.get(canvas) ?? []), line]);
  fillText.apply(this, arguments);
};

async function readSavedPicture() {
  const { canvas, image } = await savePicture();
  const { width, height } = image;
  const saved = pixels(width, height, (pen) => pen.drawImage(image, 0, 0));
  const lines = (linesOn.get(canvas) ?? []).map((line) => locate(line, saved));
  return { width, height, lines, rim: rimOf(saved) };
}

// The colors of the sockets round the pattern, clockwise from the top.
function rimOf(saved) {
  const { length } = JSON.parse(localStorage.somedays).choices;
  return Array.from({ length }, (_, turn) => {
    const angle = (2 * Math.PI * turn) / length;
    const column = Math.round(600 + 472.5 * Math.sin(angle));
    const row = Math.round(580 - 472.5 * Math.cos(angle));
    const at = 4 * (row * saved.width + column);
    return [...saved.data.slice(at, at + 3)].map((n) => n.toString(16).padStart(2, "0")).join("");
  });
}

function pixels(width, height, paint) {
  const pen = Object.assign(document.createElement("canvas"), { width, height }).getContext("2d");
  paint(pen);
  return pen.getImageData(0, 0, width, height);
}

// Writes a line again on a blank canvas, to find where its letters lie. It shows if the saved
// picture is light under every letter, and dark in the gaps between them.
function locate({ text, x, y, style, transform }, saved) {
  let box;
  const alone = pixels(saved.width, saved.height, (pen) => {
    Object.assign(pen, style).setTransform(transform);
    fillText.call(pen, text, x, y);
    box = pen.measureText(text);
  });
  const start = transform.transformPoint({
    x: x - box.actualBoundingBoxLeft,
    y: y - box.actualBoundingBoxAscent,
  });
  const end = transform.transformPoint({
    x: x + box.actualBoundingBoxRight,
    y: y + box.actualBoundingBoxDescent,
  });

  const letters = [];
  const gaps = [];
  for (let row = Math.ceil(start.y); row < end.y; row++) {
    for (let column = Math.ceil(start.x); column < end.x; column++) {
      const at = 4 * (row * saved.width + column);
      const [green, opacity] = [saved.data[at + 1], alone.data[at + 3]];
      if (opacity === 255) letters.push(green);
      if (opacity === 0) gaps.push(green);
    }
  }

  const shows =
    letters.length > 0 && letters.every((green) => green > 100) && gaps.every((green) => green < 100);
  const edges = { left: start.x, right: end.x, top: start.y, bottom: end.y };
  return { text, font: style.font, shows, ...edges };
}
