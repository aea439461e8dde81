@import "stet/look";
@import "./phone.css";

@palette { color: #1f5a49; gray: warm }

:root {
  --radius: 6px;
  --font-heading: "Iowan Old Style", "Palatino Linotype", Palatino, Georgia, "Liberation Serif", serif;
  --ink: #2b2420;
  --faded-ink: #76623c;
  --paper: #fbf5e6;
  --baize: #163c33;
  --brass: #d9b25a;
  --alarm: #c9302c;
  --request: #1f4e96;
  --pass: #1f7a4d;
}

html, body { background: var(--baize); }

/* Beside the stage, the form grows and shrinks with the window, as the picture does. */
@media (width > 54rem) {
  html { font-size: clamp(0.875rem, min(2vh, 1.25vw), 1.5rem); }
}

/* Each child's colors, for the drawings and for the controls. */
.child-maud { --jumper: #8a4f9e; --shorts: #4d2d5c; --skin: #f3c7a5; --hair: #b4501e; }
.child-otis { --jumper: #1f9089; --shorts: #1d4c55; --skin: #b57a50; --hair: #2a1c16; }
.child-pip { --jumper: #f0b429; --shorts: #96621a; --skin: #f8d6b8; --hair: #e3c05c; }
