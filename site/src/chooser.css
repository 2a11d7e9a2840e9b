.fires, .mine {
  display: grid;
  grid-template-columns: repeat(auto-fill, minmax(min(7.5rem, 28%), 1fr));
  gap: 0.5rem;
  padding: 0;
  list-style: none;
}

li { margin: 0 }
h3 { margin: 1.25rem 0 0.6rem; font: 500 1.3rem/1.2 var(--font-heading) }

.tile {
  display: grid;
  grid-template-rows: auto 1fr auto;
  place-items: center;
  justify-content: stretch;
  gap: 0.35rem;
  width: 100%;
  height: 100%;
  padding: 0.7rem 0.4rem;
  border: 1px solid var(--rule);
  border-radius: 0.6rem;
  text-align: center;
  white-space: normal;
}

.tile:hover { background: var(--rule) }
.tile[aria-current="true"] { border-color: var(--gold) }
.name { font-size: 0.8rem; line-height: 1.25; overflow-wrap: anywhere }
.pokes { color: var(--gold); font-size: 0.75rem; line-height: 1 }

.mine li { position: relative }
.mine .tile { padding-top: 1.6rem }
.delete { position: absolute; top: 0; right: 0 }
