.minutes { max-width: 48rem; margin-inline: auto }
.tools { --gap: 0.25rem; margin-bottom: 1rem }
.hint { margin-bottom: 1rem }
select { flex: none; width: auto; margin-inline-end: auto }

article.paper {
  padding: clamp(1.25rem, 5vw, 4rem);
  border-radius: 0.25rem;
  font: 1.125rem/1.45 var(--font-serif);
}

article > * + * { margin-top: 1.1rem }

header {
  display: grid;
  gap: 0.5rem;
  margin-bottom: 1.75rem;
  padding-bottom: 1.25rem;
  border-bottom: 4px double var(--paper-edge);
  text-align: center;
}

h2 { font-size: clamp(1.5rem, 4vw, 2rem); font-weight: 400 }
h3 { font-size: 1.25rem }

.paragraph { margin-top: 1.1rem; break-inside: avoid }

.part {
  margin: 0 0 0 0.5rem;
  padding: 0.7rem 0 0 1.1rem;
  border-left: 2px solid var(--paper-edge);
  font-size: 1.025rem;
}

.history, .result { font: 0.85rem/1.5 var(--font-sans) }
.result { font-weight: 700 }

section {
  display: grid;
  gap: 0.75rem;
  margin-top: 1.75rem;
  padding-top: 1.25rem;
  border-top: 1px solid var(--paper-edge);
  font-family: var(--font-sans);
  font-size: 1rem;
}

footer {
  width: min(16rem, 100%);
  margin: 4rem 0 0 auto;
  padding-top: 0.3rem;
  border-top: 1px solid;
  font-style: italic;
}

@media (max-width: 34rem) {
  select { width: 100%; margin-bottom: 0.25rem }
  .tools button { flex: 1 }
}

@media print {
  .tools, .hint { display: none }
  article.paper { padding: 0; border: 0; background: none; box-shadow: none }
}
