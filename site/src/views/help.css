.help { width: min(36rem, 100% - 2rem); max-width: none }
h2 { margin: 0 0 0.75rem; font: 700 1.625rem var(--font-heading); outline: none }
p, li { font-size: 0.9375rem; line-height: 1.5 }
ol { margin-block: 0.75rem; padding-left: 1.375rem }
li + li { margin-top: 0.5rem }
footer { margin-top: 1rem; text-align: end }
