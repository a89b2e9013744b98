/* A tag is centered on its joint, so a row's last one needs half a module of room after it. */
.strip {
  display: grid;
  grid-template-columns: repeat(auto-fill, minmax(8.25rem, 1fr));
  gap: 1rem 0;
  padding: 0 4rem 0 0;
  list-style: none;
  print-color-adjust: exact;
}
.strip > li { display: flex; flex-direction: column; min-width: 0; margin: 0; break-inside: avoid }
a { color: inherit; text-decoration: none }

.tile {
  display: grid;
  grid-template-columns: minmax(0, 1fr);
  padding-top: .3rem;
  border-top: 3px solid var(--signal);
  background: color-mix(in srgb, var(--signal) 7%, var(--card));
  outline: 1px solid var(--background);
}
.tile:hover, .joint-tag:hover { background: color-mix(in srgb, var(--signal) 18%, var(--card)) }
.tile:focus-visible { z-index: 1; outline: 2px solid var(--primary) }
.tile > strong, .tile > small {
  overflow: hidden;
  padding-inline: .4rem;
  line-height: 1.3;
  text-overflow: ellipsis;
  white-space: nowrap;
}
strong { font-size: .78rem }
small { font-size: .72rem; color: var(--muted-foreground) }
.tile-signals { display: flex; align-items: center; justify-content: space-between; padding: .3rem .4rem }

.joint-tag {
  position: relative;
  align-self: end;
  max-width: 7.9rem;
  margin-top: .5rem;
  padding: .15rem .4rem;
  border: 1px solid var(--signal);
  border-radius: 4px;
  background: color-mix(in srgb, var(--signal) 9%, var(--card));
  font-size: .72rem;
  line-height: 1.3;
  text-align: center;
  overflow-wrap: anywhere;
  translate: 50%;
}
.joint-tag div + div { border-top: 1px dotted var(--unlit) }
.joint-tag.misfit b { color: var(--stop) }

/* The string that a tag hangs by runs up through the joint. */
.joint-tag::before {
  content: "";
  position: absolute;
  bottom: 100%;
  left: calc(50% - 1.5px);
  width: 3px;
  height: calc(3.25rem + 1px);
  background: var(--signal);
}
