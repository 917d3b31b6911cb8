.roof-cards {
  display: grid;
  grid-template-columns: repeat(auto-fill, minmax(min(18rem, 100%), 1fr));
  gap: 1.25rem;
  padding: 0;
  list-style: none;
}
.roof-cards > li { position: relative; display: flex; flex-direction: column; gap: 0.25rem; margin: 0 }
.roof-cards > li > * { margin-top: 0 }
.roof-cards > li:hover { border-color: var(--primary) }
.roof-cards h2 { font-size: 1.2rem; overflow-wrap: anywhere }
.roof-cards > li > .row { margin-top: auto; padding-top: 0.5rem }

/* The name's link covers its whole card. */
.roof-cards a { color: inherit; text-decoration: none }
.roof-cards a::after { content: ""; position: absolute; inset: 0 }

.thumbnail { --drawing-height: 10rem; display: grid; grid-auto-flow: column; grid-auto-columns: minmax(0, 1fr); align-items: center; gap: 0.5rem; height: 10rem; margin-bottom: 0.75rem }

/* Three slopes or more go in two rows. */
.thumbnail.two-rows { --drawing-height: 4.75rem; grid-auto-flow: row; grid-template-columns: repeat(2, minmax(0, 1fr)) }
.thumbnail.four-across { grid-template-columns: repeat(4, minmax(0, 1fr)) }
