.welcome { text-align: center }
.welcome > .row { --gap: 4px; justify-content: center }
.welcome > p { max-width: 22rem; margin-inline: auto }
