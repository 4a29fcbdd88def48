.consent { max-width: none }

blockquote {
  margin: 0;
  padding-inline-start: 1rem;
  border-inline-start: 3px solid var(--primary-text);
  color: inherit;
  font: italic 1.2rem / 1.4 var(--font-heading);
}

.choices { display: grid; gap: 0.5rem }
.choices label { width: auto; padding: 0.6rem 0.85rem; border: 1px solid var(--border); border-radius: var(--radius); cursor: pointer }
.choices label:has(:checked) { border-color: var(--primary-text); background: var(--selected) }
.choices small { display: block; color: var(--muted-foreground) }

.phrases { display: grid; grid-template-columns: repeat(auto-fill, minmax(15rem, 1fr)); gap: 0.4rem 1rem }
