@import "stet/look";

@palette { color: #4a5cc5; gray: warm }

:root {
  --font-heading: "Iowan Old Style", "Palatino Linotype", Palatino, Georgia, "Liberation Serif", serif;
  --radius: 0.7rem;
}

body { background: light-dark(#f7f2e7, #100e0c) }

/* The hill is as large as it can be while the tools under it stay in the window. */
.page {
  display: grid;
  grid-template-columns: minmax(0, max(41rem, (100dvh - 11.4rem) * 4 / 3)) 22rem;
  justify-content: center;
  align-items: start;
  gap: 0.6rem 1.1rem;
  padding: 0.6rem 1rem;
}

.page > header {
  display: flex;
  grid-column: 1 / -1;
  align-items: center;
  gap: 0.3rem;
}

h2, h3 { font-family: var(--font-heading) }
h1 { margin: 0 auto 0 0; font-size: 1.75rem }

h1 em {
  background: linear-gradient(90deg, #4670e6, #9a6ad0, #e2448f);
  background-clip: text;
  color: transparent;
}

.stage { position: relative; container: stage / inline-size }
aside { display: grid; gap: 0.7rem; font-size: 0.87rem }
aside .card { padding: 1rem; border-radius: 1.1rem }
.toasts { --toasts-inset: auto 1rem 1rem auto }

.blue { --shade: #406de7 }
.sky { --shade: #8ed1f5 }
.lilac { --shade: #ba94e1 }
.blush { --shade: #fcbfc9 }
.pink { --shade: #ee4f99 }

@media (width < 58rem) {
  .page { grid-template-columns: minmax(0, 48rem); padding: 0.5rem }
  .page > header { gap: 0 }
  .page > header > button { width: auto; min-width: 0; padding-inline: 0.55rem }
  h1 { font-size: clamp(1rem, 4.4vw, 1.6rem) }
}
