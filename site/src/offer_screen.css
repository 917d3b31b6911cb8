.amount { display: flex; flex-wrap: wrap; align-items: baseline; gap: 0 0.75rem }
.amount strong { font: 700 2.25rem/1.1 var(--font-heading) }

.remark { padding-inline-start: 0.75rem; border-inline-start: 3px solid var(--border); overflow-wrap: anywhere }
.remark p { white-space: pre-line }

/* On a phone, the offer matters more than its picture. */
@media (max-width: 63.99rem) { .offer-card { order: -1 } }
