/* A finger doesn't come down twice on quite the same pixel. */
.cover { position: fixed; z-index: 1; width: 48px; height: 48px; margin: -24px; border-radius: 50%; }
