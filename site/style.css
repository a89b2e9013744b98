@import "stet/look";

/* Railway blue on warm paper. Green, amber and red are kept for the signals. */
@palette { color: #1f4b7a; gray: warm }

:root {
  --radius: 6px;
  --font-heading: Rockwell, "Roboto Slab", "Bitstream Charter", Georgia, serif;
  --clear: light-dark(#1d7a44, #55c585);
  --caution: light-dark(#e9a617, #f0b840);
  --stop: light-dark(#c1302a, #ff8075);
  --unlit: light-dark(#a8a297, #6f6a62);
  --plywood: light-dark(#efe2c6, #3b3427);
  --tie: light-dark(#bfa47a, #75644a);
  --rail: light-dark(#33373d, #e2e4e8);
}

/* Whatever shows a status takes its color from --signal. */
.is-approved { --signal: var(--clear) }
.is-ready { --signal: var(--caution) }
.is-held { --signal: var(--unlit) }
.is-sent_back, .is-out_of_tolerance, .misfit { --signal: var(--stop) }

/* Two cards to a row, or one on a narrow screen. */
.pairs { display: grid; grid-template-columns: minmax(0, 1fr); gap: 1rem }
@media (min-width: 52rem) { .pairs { grid-template-columns: repeat(2, minmax(0, 1fr)) } }

.pairs > .card { align-content: start }
.fields { display: grid; grid-template-columns: repeat(auto-fill, minmax(9.5rem, 1fr)); gap: .75rem; align-items: start }
.list li small { white-space: normal }
main > form { max-width: none }

/* A name may have no spaces, so whatever can hold one breaks it rather than run off a phone. */
h1, h2, h3, hgroup, main > a, main > nav, dialog, #notices, .waiting, .consequences { overflow-wrap: anywhere }

h1 .badge { font-family: var(--font-sans); letter-spacing: 0 }

.lamps { display: inline-flex; gap: 3px }
.lamp {
  display: inline-grid;
  place-items: center;
  flex: none;
  width: var(--lamp-size, 1.2rem);
  height: var(--lamp-size, 1.2rem);
  border-radius: 50%;
  background: var(--signal);
  color: var(--background);
}
.lamp svg { width: 65%; height: 65%; stroke-width: 2.6 }

/* The lamps differ in shape too, for those who can't tell their colors apart. */
.lamp.is-sent_back { border-radius: 2px }
.lamp.is-out_of_tolerance { border: 2px solid var(--signal); background: none; color: var(--signal) }
.lamp.is-ready { color: #332400 }
.lamp.is-held { border: 1px dashed var(--signal); background: none; color: var(--muted-foreground) }

.lamp-key {
  --lamp-size: .75rem;
  display: flex;
  flex-wrap: wrap;
  gap: .25rem 1rem;
  padding: 0;
  font-size: .75rem;
  color: var(--muted-foreground);
}
.lamp-key li { display: flex; align-items: center; gap: .3rem; margin: 0 }

.sign-in { width: 100%; max-width: 24rem; margin: 8vh auto 0 }
.sign-in hgroup svg { width: 2.5rem; height: 2.5rem; color: var(--primary-text) }
.signed-out { visibility: hidden }
.sign-in-again { width: 26rem; border: 0; background: none; box-shadow: none }
.sign-in-again[open] { display: grid; gap: 1rem }
.sign-in-again > .row { order: -1 }
.sign-in-again::backdrop { background: var(--background) }
