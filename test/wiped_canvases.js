// Runs in the page for wiped_canvases.py. It wipes every canvas as a browser does when its graphics
// are reset, and finds whether each comes back as it was.
const canvases = () => [...document.querySelectorAll("canvas")];
const isPainted = (canvas) =>
  canvas.getContext("2d").getImageData(canvas.width / 2, canvas.height / 2, 1, 1).data[3] > 0;

let beforeWiping = [];

function wipeAll() {
  beforeWiping = canvases().map((canvas) => canvas.toDataURL());
  for (const canvas of canvases()) {
    canvas.dispatchEvent(new Event("contextlost"));
    canvas.getContext("2d").reset();
    canvas.dispatchEvent(new Event("contextrestored"));
  }
}

const isBack = (canvas, i) => isPainted(canvas) && canvas.toDataURL() === beforeWiping[i];
const comebacks = () => canvases().map((canvas, i) => [canvas.classList[0], isBack(canvas, i)]);
