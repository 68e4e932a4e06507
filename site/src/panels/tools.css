.tools { display: flex; justify-content: end; }
.tools button { touch-action: none; }
