[data-longest]::before { content: attr(data-longest); visibility: hidden }

.steady { display: grid }
.steady::before, .steady > span { grid-area: 1 / 1 }

.alert { margin: 0; padding-block: 0.25rem }
.gone { visibility: hidden }
