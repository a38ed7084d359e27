.timeline { list-style: none; margin: 1rem 0 0; padding: 0; max-width: 46rem }
li { position: relative; display: grid; grid-template-columns: 1.5rem 1fr auto; gap: 0.75rem; margin: 0; padding-block-end: 1.25rem }
li:not(:last-child)::before { content: ""; position: absolute; inset-block: 0.75rem -0.75rem; inset-inline-start: calc(0.75rem - 1px); border-inline-start: 2px solid var(--border) }
li > div { display: grid; gap: 0.2rem }
p { margin: 0 }
small { color: var(--muted-foreground) }
.day { white-space: nowrap; line-height: 1.5rem }

/* Only finished steps get a full mark, since only they end a silence. */
.mark { position: relative; display: grid; place-items: center; width: 0.625rem; height: 0.625rem; margin: 0.4375rem; border: 2px solid var(--input); border-radius: 50%; background: var(--background) }
.is-work .mark { width: 1.5rem; height: 1.5rem; margin: 0; border: 0; background: var(--primary); color: var(--primary-foreground) }
.is-work .headline { font-weight: 600 }
:is(.is-taken-back, .is-undone) > div > :not(.badge) { color: var(--muted-foreground); text-decoration: line-through }
.badge { justify-self: start }
button { justify-self: start; font-size: 0.875rem }
