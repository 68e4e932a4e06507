@import "stet/look";

@palette { color: #e2b455; gray: warm }

:root {
  --font-heading: "Iowan Old Style", "Palatino Linotype", Palatino, "Liberation Serif", serif;
  --ink: #2b1c14;
  --paper: #fbf3df;
  --brass: #e2b455;
  --wood: #5a3722;
  --night: #0f2421;
  --red: #c8452f;
  --ghost: #b9f1ff;
  --party: #ffc81e;
  --alarm: #ffb3a0;
  --edge: #2a5c53;

  /* The drawing's width over its height, as in scene/drawing.stet. */
  --scene-shape: 1440 / 810;

  /* The cards leave this many percent of the scene's height clear, at its foot. On a phone that's on
     its side the kicks have to fit in that, and the buttons take these widths beside the scene. */
  --below-cards: 27;
  --kicks-width: 7rem;
  --moves-width: 5rem;
}

body { background: var(--night); }

/* A style has the same color on its boxes, its sign and its orders. */
.style-slippers { --style: #eaa6b4; }
.style-sneakers { --style: #86b9de; }
.style-loafers { --style: #e6bf68; }
.style-sandals { --style: #8fcaa0; }
.style-heels { --style: #b9a0de; }
.style-boots { --style: #e8946a; }

dialog { border: 1px solid var(--edge); background: var(--night); color: var(--paper); }
