.board { position: relative; overflow: hidden; border-radius: 14px; user-select: none; }

/* The pieces get a layer of their own, since the scenery's blur is slow to paint. */
.pieces {
  position: absolute;
  inset: 0;
  width: 100%;
  will-change: transform;
  touch-action: none;
  cursor: crosshair;
}
