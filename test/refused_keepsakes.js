// Runs in the page for refused_keepsakes.py. It presses a keepsake's button while the browser
// refuses one thing or another, and finds the notices and downloads that the press brings.
const downloads = [];
HTMLAnchorElement.prototype.click = function () {
  downloads.push(this.download);
};

const button = (label) =>
  [...document.querySelectorAll(".keepsakes button")].find((it) => it.textContent.trim() === label);

const toasts = () => [...document.querySelectorAll("[data-kind]")];
const wordsOf = (toast) => toast.textContent.replace(toast.querySelector("button").textContent, "");

const refuse = () => Promise.reject(new DOMException("Refused", "NotAllowedError"));

// Each has an object, and stand-ins for some of its methods.
const BROWSERS = {
  "a refused clipboard": [navigator.clipboard, { writeText: refuse }],
  "a working clipboard": [navigator.clipboard, { writeText: async () => {} }],
  "no PNG": [HTMLCanvasElement.prototype, { toBlob: (done) => done(null) }],
  "no canvas": [HTMLCanvasElement.prototype, { getContext: () => null }],
  "a working canvas": [{}, {}],
};

let earlierToasts = [];
let removeStandIns = () => {};

function pressWith(browser, label) {
  removeStandIns();
  const [owner, standIns] = BROWSERS[browser];
  const real = Object.fromEntries(Object.keys(standIns).map((name) => [name, owner[name]]));
  removeStandIns = () => Object.assign(owner, real);
  Object.assign(owner, standIns);

  earlierToasts = toasts();
  downloads.length = 0;
  button(label).click();
}

const broughtByPress = () => [
  ...toasts()
    .filter((toast) => !earlierToasts.includes(toast))
    .map((toast) => `${toast.dataset.kind}: ${wordsOf(toast)}`),
  ...downloads.map((name) => `download: ${name}`),
];
