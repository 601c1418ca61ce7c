@import "stet/look";

@palette { color: #22604b; gray: warm }

/* The page is a committee table: paper cards, green baize and a little brass. */
:root {
  --font-serif: "Iowan Old Style", Charter, "Palatino Linotype", Georgia, "Liberation Serif", serif;
  --font-size: 0.9375rem;
  --desk: light-dark(#f3eee2, #151816);
  --paper: light-dark(#fffdf8, #222623);
  --paper-edge: light-dark(#ddd4bf, #394039);
  --paper-shadow: 0 1px 2px #0000001a, 0 8px 20px -10px #00000059;
  --baize: #1d3b31;
  --on-baize: #f3eee2;
  --brass: #e8c26a;
  --green-ink: light-dark(#1b6547, #86d6ae);
  --red-ink: light-dark(#a62b21, #f5a097);
  --blue-ink: light-dark(#27539b, #9dbdf5);
  --amber-ink: light-dark(#845500, #e8c26a);
}

@media screen {
  html, body { background: var(--desk) }
}

/* The layouts space their own contents. */
h1, h2, h3, p { margin: 0 }
h1, h2, h3 { font-family: var(--font-serif) }
h2 { font-size: 1.5rem }

.paper {
  padding: clamp(1rem, 2.5vw, 1.75rem);
  border: 1px solid var(--paper-edge);
  border-radius: 0.75rem;
  background: var(--paper);
  box-shadow: var(--paper-shadow);
  overflow-wrap: anywhere;
}

.paper :is(tr, th) { --row-background: var(--paper); background: var(--paper) }

.eyebrow {
  color: var(--ink, var(--muted-foreground));
  font: 700 0.75rem/1.4 var(--font-sans);
  letter-spacing: 0.08em;
  text-transform: uppercase;
}

.wording {
  font-family: var(--font-serif);
  line-height: 1.35;
  overflow-wrap: anywhere;
}

del, ins { border-radius: 0.15em; background: color-mix(in srgb, currentColor 12%, transparent) }
del { color: var(--red-ink) }
del + ins { margin-inline-start: 0.2em }
ins { color: var(--green-ink); text-underline-offset: 0.18em }

/* A row of members' names to tap. */
.names { display: flex; flex-wrap: wrap; gap: 0.35rem }
.names button { max-width: 100%; border-radius: 2rem; white-space: normal }

.names button[aria-pressed="true"] {
  border-color: var(--primary);
  background: var(--primary);
  color: var(--primary-foreground);
}

.outcome-carried { color: var(--green-ink) }
.outcome-defeated { color: var(--red-ink) }
.outcome-unfinished { color: var(--amber-ink) }

/* On a projector, everything grows with the screen. */
html:has(.room) { font-size: max(1rem, min(2vw, 3.2vh)) }

/* On a phone the keypad is at the bottom, where a toast would cover its keys. */
@media (max-width: 52rem) {
  html:has(:not([hidden]) > .session) .toasts {
    --toasts-inset: calc(var(--warning-height, 0rem) - 0.25rem) 1rem auto auto;
  }
}
