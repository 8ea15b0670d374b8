// Runs in the page for wiped_canvases.py. It recalls a turn, wipes every canvas as a browser does
// when its graphics are reset, and reports whether each comes back as it was.
const canvases = () => [...document.querySelectorAll("canvas")];
const isPainted = (canvas) =>
  canvas.getContext("2d").getImageData(canvas.width / 2, canvas.height / 2, 1, 1).data[3] > 0;

async function becomesTrue(seconds, condition) {
  const deadline = performance.now() + 1000 * seconds;
  while (!condition() && performance.now() < deadline) {
    await new Promise((resume) => setTimeout(resume, 100));
  }
}

function wipe(canvas) {
  canvas.dispatchEvent(new Event("contextlost"));
  canvas.getContext("2d").reset();
  canvas.dispatchEvent(new Event("contextrestored"));
}

(async () => {
  await becomesTrue(30, () => document.querySelector(".citation"));
  document.querySelector(".citation").click();
  await becomesTrue(30, () => document.querySelector("dialog canvas") && canvases().every(isPainted));

  // The dialog may have taken the scroll bar away, and the kaleidoscope then needs a frame to fit.
  await new Promise(requestAnimationFrame);
  await new Promise(requestAnimationFrame);
  const before = canvases().map((canvas) => canvas.toDataURL());
  canvases().forEach(wipe);

  const isBack = (canvas, i) => isPainted(canvas) && canvas.toDataURL() === before[i];
  await becomesTrue(20, () => canvases().every(isBack));
  const found = canvases().map((canvas, i) => [canvas.className.split(" ")[0], isBack(canvas, i)]);
  fetch("/", { method: "POST", body: JSON.stringify(found) });
})();
