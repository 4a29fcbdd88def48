.merge { max-width: none }
fieldset { display: grid; grid-template-columns: 1fr 1fr; gap: 0.5rem }
label { width: auto; min-width: 0; padding: 0.6rem 0.85rem; border: 1px solid var(--border); border-radius: var(--radius); cursor: pointer; overflow-wrap: anywhere }
label:has(:checked) { border-color: var(--primary-text); background: var(--selected) }
