ol { display: grid; gap: 0.3rem; margin: 0; padding-inline-start: 1.5rem }
li { margin: 0 }
li::marker { font-weight: 700 }
