/* The page is as wide as it can be while the picture and the desk both fit in the window. */
main {
  width: min(100% - 1.5rem, max(62rem, (100dvh - 21rem) * 2.4));
  margin: 0 auto;
  padding-bottom: 0.75rem;
  outline: none;
}

.stage { position: relative; overflow: hidden; border-radius: 16px 16px 0 0; background: #a9dfe6; }
.stage.night { background: #101a3f; }

.notices {
  position: absolute;
  inset: 0.7rem 0.8rem auto 14%;
  display: flex;
  align-items: start;
  justify-content: space-between;
  gap: 1rem;
  pointer-events: none;
}

.notices :global(p) {
  margin: 0;
  padding: 0.45rem 0.85rem;
  border-radius: 12px;
  background: #fffaf0ee;
  box-shadow: 0 2px 6px #12303f22;
  line-height: 1.35;
}

.speech { display: grid; max-width: 36rem; }
.wind { flex: none; font-size: 0.85rem; text-align: center; }
.wind b { display: block; font-size: 1rem; }

.desk, .release { display: grid; grid-template-columns: minmax(0, 1fr); align-content: start; gap: 0.7rem; }
.release { margin: 0; padding: 0; }

.desk {
  container-type: inline-size;
  min-height: 15rem;
  padding: 0.8rem 1rem;
  border-radius: 0 0 16px 16px;
  background: var(--paper);
}

/* On a narrow screen the notices go above the picture. The remark shares its cell with steady.stet's
   hidden ones, which have to be styled just like it. */
@media (max-width: 56rem) {
  main { width: 100%; padding: 0; }
  .stage, .desk { border-radius: 0; }
  .desk { padding-inline: 0.5rem; }
  .notices { position: static; flex-direction: column; align-items: stretch; gap: 0.3rem; padding: 0.5rem; }
  .speech { max-width: none; min-height: 4.4rem; font-size: 0.85rem; }
  .speech :global(p) { grid-area: 1 / 1; }
  .notices .wind { padding-block: 0.2rem; }
  .wind b { display: inline; font-size: inherit; }
}
