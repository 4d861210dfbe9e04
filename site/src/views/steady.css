.steady { display: grid }
.steady::before { content: attr(data-longest); visibility: hidden }
.steady::before, .steady > span { grid-area: 1 / 1 }
