.scene { position: relative; aspect-ratio: 1440 / 740; }
svg { position: absolute; inset: 0; width: 100%; height: 100%; overflow: visible; contain: size layout; }
.moving { will-change: transform; }
