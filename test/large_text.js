// Runs in the page for large_text.py, and finds what can't be read on the screen that's showing.

// Each word that shows, with its element and its boxes. A word that's split has more than one.
function wordsIn(root) {
  const words = [];
  const walker = document.createTreeWalker(root, NodeFilter.SHOW_TEXT);
  while (walker.nextNode()) {
    const node = walker.currentNode;
    const element = node.parentElement;
    const isForScreenReaders = getComputedStyle(element).clipPath === "inset(50%)";
    if (!element.checkVisibility() || isForScreenReaders || element.closest("svg")) continue;
    for (const { 0: text, index } of node.data.matchAll(/[^\s-]+/g)) {
      const range = new Range();
      range.setStart(node, index);
      range.setEnd(node, index + text.length);
      words.push({ text, element, boxes: [...range.getClientRects()] });
    }
  }
  return words;
}

const isWithin = (box, outer) => box.left >= outer.left - 0.5 && box.right <= outer.right + 0.5;

// A word's box is taller than its letters, so close-set lines don't count.
function overlap(a, b) {
  const across = Math.min(a.right, b.right) - Math.max(a.left, b.left);
  const down = Math.min(a.bottom, b.bottom) - Math.max(a.top, b.top);
  return across > 1 && down > Math.min(a.height, b.height) / 3;
}

function isCutOff(box, element) {
  const frame = element.closest(".glimpse, .way, .toast, .alert, button, article, li, dialog");
  if (!frame) return !isWithin(box, { left: 0, right: document.documentElement.clientWidth });
  return !isWithin(box, frame.getBoundingClientRect()) || isCutOff(box, frame.parentElement);
}

function* problemsIn(root) {
  const taken = [];
  for (const part of root.querySelectorAll("button, canvas, article > svg")) {
    const [name, box] = [`${part.localName}.${part.classList}`, part.getBoundingClientRect()];
    if (isCutOff(box, part.parentElement)) yield `${name} is cut off`;
    taken.push({ name, box, part });
  }

  for (const { text, element, boxes } of wordsIn(root)) {
    const [name, box] = [`"${text}"`, boxes[0]];
    const under = taken.find((other) => overlap(box, other.box) && !other.part?.contains(element));
    if (boxes.length > 1) yield `${name} is split`;
    if (isCutOff(box, element)) yield `${name} is cut off`;
    if (under) yield `${name} overlaps ${under.name}`;
    taken.push({ name, box });
  }
}

// A dialog or a toast lies over the page, so each is judged by itself.
function layoutProblems() {
  const over = [...document.querySelectorAll("dialog[open], .toast")];
  const roots = over.length ? over : [document.querySelector(".page")];
  const scrollers = [document.documentElement, ...over];
  const scrolling = scrollers.filter((it) => it.scrollWidth > it.clientWidth);
  const problems = roots.flatMap((root) => [...problemsIn(root)]);
  return [...new Set([...scrolling.map((it) => `${it.localName} scrolls sideways`), ...problems])];
}

const fontSizes = () =>
  wordsIn(document.body).map(({ element }) => parseFloat(getComputedStyle(element).fontSize));
