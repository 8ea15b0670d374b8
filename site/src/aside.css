p { margin: 0 0 0.5rem; color: var(--dim); font-size: 0.9rem; line-height: 1.4; text-wrap: balance; }
strong { display: block; margin-bottom: 0.15rem; font: italic 1.1rem var(--serif); }
