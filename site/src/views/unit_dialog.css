.choices { display: grid; grid-template-columns: repeat(auto-fit, minmax(10rem, 1fr)); gap: 0.6rem }
h2, p, .primary, .unreadable { grid-column: 1 / -1; margin: 0 }
