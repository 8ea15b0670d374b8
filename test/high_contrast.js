// Runs in the page for high_contrast.py. From a picture of the window, it reads a row of pixels
// across each wish's bead, and another inward from just outside its entry's left edge.
async function entriesIn(base64) {
  const bytes = Uint8Array.from(atob(base64), (letter) => letter.charCodeAt(0));
  const picture = await createImageBitmap(new Blob([bytes]));
  const pen = new OffscreenCanvas(picture.width, picture.height).getContext("2d");
  pen.drawImage(picture, 0, 0);

  const hex = (part) => part.toString(16).padStart(2, "0");
  const colorAt = (x, y) => [...pen.getImageData(x, y, 1, 1).data.slice(0, 3)].map(hex).join("");
  const row = (box, length) =>
    Array.from({ length }, (_, i) => colorAt(box.left - 2 + i, box.top + box.height / 2));

  return [...document.querySelectorAll(".legend li")].map((entry) => {
    const bead = entry.querySelector(".bead").getBoundingClientRect();
    return { bead: row(bead, bead.width + 4), edge: row(entry.getBoundingClientRect(), 10) };
  });
}

// Whatever takes up room without words or a picture has only its colors to show.
function marksThatLoseTheirColors() {
  const isMark = (element) =>
    element instanceof HTMLElement && !element.matches("canvas, :has(*)") && !element.textContent
      && element.offsetWidth > 1 && element.offsetHeight > 1;
  const lost = [...document.querySelectorAll(".page *")]
    .filter((element) => isMark(element) && getComputedStyle(element).forcedColorAdjust !== "none");
  return [...new Set(lost.map((element) => `${element.localName}.${element.classList}`))];
}
