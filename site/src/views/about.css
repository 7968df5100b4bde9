h2 { outline: none; }
dl { display: grid; grid-template-columns: auto 1fr; gap: 0.6rem 1rem; margin: 1rem 0 0; }
dt { font-size: inherit; font-weight: 500; color: var(--cream); }
dd, p { margin: 0; color: var(--faint); }
