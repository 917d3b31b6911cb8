.slope-fields { display: grid; gap: 0.75rem; min-width: 0; padding: 0.5rem 1rem 1rem; border: 1px solid var(--border); border-radius: var(--radius) }
.slope-fields > legend { padding-inline: 0.375rem; margin: 0; font-weight: 600; overflow-wrap: anywhere }
.slope-fields > .fields { grid-template-columns: repeat(auto-fit, minmax(5.25rem, 1fr)); gap: 0.75rem }

.slope-naming { display: flex; align-items: end; gap: 0.75rem }
.slope-naming > div { flex: 1; min-width: 0 }
