.report { display: grid; grid-template-columns: 1fr 1fr 7.2rem; gap: 0.5rem; }
figure { display: grid; grid-template-rows: 1fr auto; margin: 0; padding-top: 0.2rem; border-radius: 40% 40% 6px 6px / 30% 30% 6px 6px; background: #efe3c6; }
figcaption { margin: 0; padding-bottom: 0.15rem; color: #6a5630; font-size: 0.72rem; text-align: center; }
.portrait { display: block; width: 100%; max-height: 7.2rem; fill: var(--ink); }
.expected .portrait { fill: var(--request); }
.nobody { align-self: center; padding: 0 0.9rem; font: italic 1rem / 1.2 var(--font-heading); text-align: center; }

.gauge { display: grid; align-content: space-between; }
.gap { color: var(--faded-ink); font-size: 0.72rem; }
.gap b { display: block; color: var(--ink); font: 700 2rem / 1.1 var(--font-heading); }
ul { display: grid; gap: 2px; margin: 0; padding: 0; list-style: none; }
li { display: flex; justify-content: space-between; margin: 0; padding: 0.1rem 0.35rem; border-radius: 4px; color: var(--faded-ink); font-size: 0.78rem; white-space: nowrap; transition: background 0.2s; }
li.reached { background: var(--pass); color: white; }
.stars { white-space: nowrap; }
.unearned { opacity: 0.55; }
