.stage { container-type: size; display: grid; place-items: center; overflow: clip; user-select: none; }

.frame {
  container-type: inline-size;
  position: relative;
  width: min(100cqw, 100cqh * var(--scene-shape));
}

@media (orientation: landscape) {
  .camera { translate: none !important; }
}

@media (orientation: portrait) {
  .frame { display: grid; grid-template: auto 1fr auto / 100%; width: 100cqw; height: 100cqh; }
  .window { container-type: size; overflow: clip; }
  .camera { width: calc(100cqh * var(--scene-shape)); will-change: translate; }
}

/* This leaves room for the buttons on either side. */
@media (max-height: 30rem) and (orientation: landscape) {
  .stage { padding-inline: calc(var(--kicks-width) + 0.4rem) calc(var(--moves-width) + 0.4rem); }
}
