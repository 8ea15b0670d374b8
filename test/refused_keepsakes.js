// Runs in the page for refused_keepsakes.py. It presses the keepsakes' buttons while the browser
// refuses one thing or another, and reports the notices and downloads that each press brings.
const downloads = [];
HTMLAnchorElement.prototype.click = function () {
  downloads.push(this.download);
};

const pause = (ms) => new Promise((resume) => setTimeout(resume, ms));

async function becomesTrue(seconds, condition) {
  const deadline = performance.now() + 1000 * seconds;
  while (!condition() && performance.now() < deadline) await pause(50);
}

const button = (label) =>
  [...document.querySelectorAll(".keepsakes button")].find((it) => it.textContent.trim() === label);

const toasts = () => [...document.querySelectorAll("[data-kind]")];
const wordsOf = (toast) => toast.textContent.replace(toast.querySelector("button").textContent, "");

// Presses a button while `standIns` replace the methods of `owner`.
async function press(label, owner = {}, standIns = {}) {
  const real = Object.fromEntries(Object.keys(standIns).map((name) => [name, owner[name]]));
  const earlier = new Set(toasts());
  const notices = () => toasts().filter((toast) => !earlier.has(toast));

  Object.assign(owner, standIns);
  button(label).click();
  await becomesTrue(15, () => notices().length > 0 || downloads.length > 0);

  // This gives anything that shouldn't follow the time to show itself.
  await pause(500);
  Object.assign(owner, real);
  return [
    ...notices().map((toast) => `${toast.dataset.kind}: ${wordsOf(toast)}`),
    ...downloads.splice(0).map((name) => `download: ${name}`),
  ];
}

(async () => {
  const [copy, save] = ["Copy the words", "Save the picture"];
  const canvas = HTMLCanvasElement.prototype;
  const refuse = () => Promise.reject(new DOMException("Refused", "NotAllowedError"));
  await becomesTrue(30, () => button(copy));
  const found = {
    "a refused clipboard": await press(copy, navigator.clipboard, { writeText: refuse }),
    "a working clipboard": await press(copy, navigator.clipboard, { writeText: async () => {} }),
    "no PNG": await press(save, canvas, { toBlob: (done) => done(null) }),
    "no canvas": await press(save, canvas, { getContext: () => null }),
    "a working canvas": await press(save),
  };
  fetch("/", { method: "POST", body: JSON.stringify(found) });
})();
