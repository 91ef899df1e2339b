.guide { width: min(36rem, 100vw - 2rem) }
h2 { font: 600 1.5rem var(--font-heading); outline: none }
p { margin-block: .7rem; color: inherit }
ul { display: flex; justify-content: space-around; padding: 0; list-style: none }
li { display: grid; justify-items: center; margin: 0 }
