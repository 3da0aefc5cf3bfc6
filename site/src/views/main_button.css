.target { display: grid; flex: none; touch-action: manipulation; user-select: none; -webkit-tap-highlight-color: transparent; }

/* This lies over all of the page but the button itself and the Sound button. */
.covering::before { content: ""; position: fixed; inset: 0; }

/* The look's least height grows with the type, and a passing has no room for that. */
.covering .main-button { z-index: 1; min-height: 0; }
