.layer {
  position: absolute;
  inset: 0;
  width: 100%;
  height: 100%;
  overflow: visible;
  pointer-events: none;
  will-change: transform;
}

/* This cuts a layer off just under the wood. */
.round { overflow: hidden; clip-path: circle(43.4%) }

.shadow {
  position: absolute;
  inset: 4.2%;
  border-radius: 50%;
  box-shadow: 0.3rem 0.6rem 1.3rem #3c250f66, 0 2px 4px #3c250f66;
}
