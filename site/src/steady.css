/* On a wide screen the octopus's words float over the picture, and need no room. app.css has the
   same width for a narrow one. */
.room { display: none; }

@media (max-width: 56rem) {
  .room { display: block; visibility: hidden; }
}
