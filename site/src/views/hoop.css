.ready { cursor: crosshair }

.layers { position: absolute; inset: 0; pointer-events: none; transition: scale 0.5s }
