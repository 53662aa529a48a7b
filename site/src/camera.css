#camera { overflow-x: auto; }

@media (prefers-reduced-motion: no-preference) {
  #camera { scroll-behavior: smooth; }
}
