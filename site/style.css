@import "stet/look";

@palette { color: #0b7a5e; gray: warm }

/* Orange always means "in the way", and green "for the job", so nothing else uses them. */
:root {
  --radius: 10px;
  --font-heading: ui-rounded, "SF Pro Rounded", "Nunito", "Trebuchet MS", var(--font-sans);
  --ink: #43290f;
  --soft-ink: #6f5335;
  --paper: #fffdf7;
  --sun: #ffd23f;
  --orange: #ff9552;
  --orange-ink: #9c3500;
  --green: #5fd6b0;
  --green-ink: #075c46;
  --lifted: 0 8px 22px -10px #a86a0080;
}

/* The look's plain buttons are gray, and ours are the color of butter. */
:root, .light { --secondary: light-dark(#fff2c2, #2b240d); --accent: light-dark(#ffe9a0, #332b10) }

body {
  min-height: 100dvh;
  color: var(--ink);
  background:
    radial-gradient(60rem 26rem at 0 0, #ffe173, transparent) no-repeat,
    radial-gradient(50rem 30rem at 100% 0, #ffd9b8, transparent) no-repeat,
    #fff6d9;
}

/* A question may name a box whose name is one long word. */
dialog h2 { overflow-wrap: anywhere }

/* A box has the same colors wherever it's drawn. */
[data-status="clear"] { --fill: #f3e4c8; --wash: #fff; --edge: #dcc9a6; --status-ink: var(--soft-ink) }
[data-status="in_the_way"] { --fill: var(--orange); --wash: #ffd9b5; --edge: #ee7a2e; --status-ink: var(--orange-ink) }
[data-status="wanted"] { --fill: var(--green); --wash: #c5f4e1; --edge: #19a57c; --status-ink: var(--green-ink) }

/* The cards beside the outline. */
.panel {
  display: grid;
  grid-template-columns: minmax(0, 1fr);
  gap: 0.6rem;
  padding: 0.9rem;
  border: 2px solid var(--sun);
  border-radius: 18px;
  background: var(--paper);
  overflow-wrap: anywhere;
}

.panel p { margin: 0 }
.panel h2 { margin: 0; font-size: 1rem; font-weight: 800 }
.panel > :is(header, footer) { display: flex; flex-wrap: wrap; align-items: center; justify-content: space-between; gap: 0.4rem }
.panel > footer > button { flex: 1 1 auto }
