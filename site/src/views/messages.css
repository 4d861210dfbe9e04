.alert { margin: 0; padding-block: 0.25rem }

.gone { visibility: hidden }
.gone::before { content: attr(data-last-text) }
