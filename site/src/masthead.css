header { display: flex; flex-wrap: wrap; align-items: center; gap: 0.4rem; padding: 0.6rem 0.2rem; }
h1 { flex: 1 1 auto; margin: 0; color: var(--paper); font-size: 1.45rem; }
em { color: #ff8fae; font-style: normal; }
nav { display: flex; gap: 0.25rem; }

header button { border: 0; background: #ffffff1c; color: var(--paper); }
header button:hover:enabled { background: #ffffff33; }

#shift { min-width: 18rem; justify-content: space-between; }
.title { overflow: hidden; text-overflow: ellipsis; white-space: nowrap; }

.roster { display: grid; gap: 0.3rem; }
.roster button { justify-content: space-between; }
.roster [aria-current="true"] { background: var(--ink); color: var(--paper); }

@media (max-width: 56rem) {
  header { padding-inline: 0.6rem; }
  h1 { flex-basis: 0; font-size: 1.05rem; }
  nav { flex: 1 1 100%; min-width: 0; order: 1; }
  #shift { flex: 1; min-width: 0; }
}
