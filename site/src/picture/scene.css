svg { display: block; width: 100%; user-select: none; }
.aimable { cursor: crosshair; }

/* On a narrow screen, the picture scrolls sideways. */
@media (max-width: 56rem) {
  svg { min-width: 48rem; }
}
