.duplicate { max-width: none }
