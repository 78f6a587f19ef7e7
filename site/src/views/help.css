.help { width: 50rem; max-width: calc(100vw - 1rem) }
.columns { --column-width: 13rem }
header { margin: 0 }
h2 { margin: 0; font-size: 1.4rem }
h3 { margin: 0.9rem 0 0.2rem; font-size: 1.1rem }
p { margin: 0 0 0.5rem; font-size: 0.9rem }
