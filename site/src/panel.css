.panel { width: min(56rem, 100% - 1rem); max-width: none; max-height: calc(100dvh - 1.5rem); padding: 1rem 1.25rem 1.25rem; gap: 0; border-radius: 1rem; background: var(--paper); color: var(--ink) }
.slim { width: min(26rem, 100% - 1rem) }
.heading { display: flex; align-items: center; gap: 1rem }
.contents { margin: 0 }
h2 { margin: 0; font: 1.75rem / 1.2 var(--font-heading) }
.detail { flex: 1; margin: 0; color: #6b5f5a }
