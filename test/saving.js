// Runs in the page for saved_picture.py and saved_glass.py. It presses "Save the picture", and in
// place of a download gives the canvas that was saved and the image in its PNG.
function savePicture() {
  const { toBlob } = HTMLCanvasElement.prototype;
  return new Promise((done) => {
    HTMLCanvasElement.prototype.toBlob = function (_download, ...options) {
      const read = async (png) => done({ canvas: this, image: await createImageBitmap(png) });
      toBlob.call(this, read, ...options);
    };
    document.querySelector(".keepsakes .primary").click();
  });
}
