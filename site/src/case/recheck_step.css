.finding { margin: 0.15rem 0 0 }
.finding a { color: var(--primary-text); font-weight: 400; text-decoration: underline }
