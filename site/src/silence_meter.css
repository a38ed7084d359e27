.silence { --tone: var(--ring); display: grid; gap: 0.3rem; min-width: 9.5rem; padding-block-start: 3px }
.silence[data-standing=planned_too_late] { --tone: var(--warning-mark) }
.silence[data-standing=over_limit] { --tone: var(--destructive) }

.track { position: relative; height: 0.5rem; background: var(--accent); print-color-adjust: exact }
.track > * { position: absolute; inset-block: 0; inset-inline-start: 0 }
.so-far { background: var(--tone) }
.planned { background: repeating-linear-gradient(120deg, var(--tone) 0 1.5px, transparent 1.5px 5px) }
.allowed { inset-block: -3px; border-inline-end: 2px solid var(--foreground) }

small { display: flex; justify-content: space-between; gap: 1rem; color: var(--muted-foreground) }
