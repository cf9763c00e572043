.columns { --column-width: 22rem; --gap: 2rem }
li { column-gap: 0.75rem }
