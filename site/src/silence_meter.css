.silence { --tone: var(--ring); display: grid; gap: 0.3rem; min-width: 9.5rem; print-color-adjust: exact }
.silence[data-standing=planned_too_late] { --tone: var(--warning-mark) }
.silence[data-standing=over_limit] { --tone: var(--destructive) }

.track { position: relative; height: 0.5rem; background: var(--accent) }
.track > * { position: absolute; inset-block: 0; inset-inline-start: 0 }
.so-far, .key-so-far::before { background: var(--tone) }
.planned, .key-planned::before { background: repeating-linear-gradient(120deg, var(--tone) 0 1.5px, transparent 1.5px 5px) }
.allowed { inset-block: -6px -3px; border-inline-end: 2px solid var(--foreground) }

small { display: flex; color: var(--muted-foreground) }
.limit { color: var(--foreground); white-space: nowrap }
.key { flex-wrap: wrap; gap: 0 1rem }
.key > ::before { content: ""; display: inline-block; width: 1rem; height: 0.5rem; margin-inline-end: 0.375rem }
