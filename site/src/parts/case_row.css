.case-row { position: relative }
.case-row:hover a { text-decoration: underline }
a { font-weight: 600 }
a::after { content: ""; position: absolute; inset: 0 }
.next { display: grid; flex: none; justify-items: end; gap: 0.1rem; margin: 0 }
.next small { color: var(--muted-foreground) }
