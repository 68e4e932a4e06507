.scene { position: relative; aspect-ratio: var(--scene-shape); }
svg { position: absolute; inset: 0; width: 100%; height: 100%; overflow: visible; contain: size layout; }
.moving { will-change: transform; }

/* The ghost is the same drawing as the clerk, washed in pale blue. */
.specter { opacity: 0.6; }
.specter :global(:is(rect, path, circle, ellipse)) { stroke: var(--ghost) !important; }
.specter :global(:is(rect, circle, ellipse, .dress, .apron, .hair, .star)) { fill: #4f9db5 !important; }
