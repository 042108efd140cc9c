.strand :global(path) {
  fill: none;
  stroke-linecap: round;
  stroke-linejoin: round;
  stroke-dasharray: 1 2;
  animation: unravel 1.1s ease-out;
}

@keyframes unravel { from { stroke-dashoffset: 1 } }
