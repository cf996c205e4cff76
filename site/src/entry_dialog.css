.pair { display: grid; grid-template-columns: repeat(2, minmax(0, 1fr)); gap: 1rem }

/* There's room for the longest message, so that the buttons don't move as someone types. */
.alert { align-items: center; min-height: 4.5rem; overflow-wrap: anywhere }

.latest-fix { margin: 0; overflow-wrap: anywhere }

/* After a click on Save, a browser wouldn't show that the focus has gone to the question. */
input[type="radio"]:focus { outline: 2px solid var(--primary-text); outline-offset: 2px }
