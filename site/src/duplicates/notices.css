.duplicate { max-width: none }
.list { max-height: 20rem; overflow-y: auto }
