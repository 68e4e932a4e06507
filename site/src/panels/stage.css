.stage { container-type: size; display: grid; place-items: center; user-select: none; }

.frame {
  container-type: inline-size;
  position: relative;
  width: min(100cqw, 100cqh * 1440 / 740);
  overflow: clip;
}
