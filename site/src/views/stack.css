.pile { display: grid; margin: 0; padding: 0; list-style: none; isolation: isolate }

/* Each card is a little narrower than the one above it, and is tucked under that. */
.pile > li {
  --ink: var(--amber-ink);
  --depth: 5;
  z-index: calc(10 - var(--depth));
  display: grid;
  gap: 0.25rem;
  margin: -0.75rem calc(var(--depth) * 2%) 0;
  padding-block: 1.6rem 0.9rem;
  background: color-mix(in srgb, var(--paper) 65%, var(--desk));
}

.pile > li:nth-child(2) { --depth: 1 }
.pile > li:nth-child(3) { --depth: 2 }
.pile > li:nth-child(4) { --depth: 3 }
.pile > li:nth-child(5) { --depth: 4 }
.pile > li.kind-main { --ink: var(--green-ink) }
.pile > li.kind-amendment { --ink: var(--blue-ink) }
.pile > li.interruption { --ink: var(--red-ink) }

.pile > li.top {
  --depth: 0;
  gap: clamp(0.6rem, 1.5vw, 1.1rem);
  margin-top: 0;
  padding-block: clamp(0.8rem, 2vw, 1.4rem);
  border-top: 5px solid var(--ink);
  background: var(--paper);
}

header, footer {
  display: flex;
  flex-wrap: wrap;
  align-items: center;
  justify-content: space-between;
  gap: 0.25rem 1rem;
}

.wording { font-size: calc(var(--question-size, 2rem) * 0.36 + 0.5rem) }
.top .question { font-size: var(--question-size, 2rem); line-height: 1.2 }
.top .question.long { font-size: calc(var(--question-size, 2rem) * 0.72); line-height: 1.3 }

figure {
  --ink: var(--muted-foreground);
  display: grid;
  gap: 0.25rem;
  margin: 0;
  padding-top: 0.9rem;
  border-top: 1px dashed var(--paper-edge);
}

.open-floor {
  display: grid;
  gap: 0.4rem;
  padding: clamp(1.25rem, 4vw, 3rem) 1rem;
  border: 2px dashed var(--paper-edge);
  border-radius: 0.75rem;
  text-align: center;
}

.open-floor h2 { font-size: var(--question-size, 2rem); font-weight: 400 }

.stamp {
  justify-self: center;
  margin-top: 0.5rem;
  padding: 0.1em 0.6em;
  border: 0.2em double;
  border-radius: 0.3em;
  font-size: calc(var(--question-size, 2rem) * 0.7);
  font-weight: 800;
  letter-spacing: 0.12em;
  text-transform: uppercase;
  rotate: -3deg;
}

@media (prefers-reduced-motion: no-preference) {
  .pile > li { animation: deal 220ms ease-out; transition: margin 220ms }
  .stamp { animation: stamp 200ms ease-in }
}

@keyframes deal {
  from { opacity: 0; transform: translateY(-1rem) rotate(-1deg) }
}

@keyframes stamp {
  from { opacity: 0; scale: 1.8 }
}
