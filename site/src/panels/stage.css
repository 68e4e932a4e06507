.stage { container-type: size; display: grid; place-items: center; overflow: clip; user-select: none; }

.frame {
  container-type: inline-size;
  position: relative;
  width: min(100cqw, 100cqh * 1440 / 740);
}
