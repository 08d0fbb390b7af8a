/* A narrow screen crops the river. It shows the swimmers, and pans to the finish at the start. */
canvas {
  display: block;
  width: 100%;
  height: 100cqh;
  object-fit: cover;
  object-position: right;
  transition: object-position 700ms ease-in-out;
}

canvas.waiting { object-position: 10% }
