// Runs in the page for blocked_storage.py, and refuses as a browser that blocks storage does.
Object.defineProperty(window, "localStorage", {
  get() { throw new DOMException("Blocked", "SecurityError"); },
});
