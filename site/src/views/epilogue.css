.epilogue { display: flex; flex-wrap: wrap; align-items: center; justify-content: space-around; gap: 16px 32px; padding-top: 12px; }

dl { display: flex; flex: 1 1 22rem; justify-content: space-around; gap: 12px; margin: 0; text-align: center; }
dl div { display: flex; flex-direction: column-reverse; justify-content: flex-end; }
dt { color: var(--faded); font-weight: 400; }
dd { margin: 0; font: italic 700 2.6rem/1.1 var(--font-heading); }
