form { gap: 0.4rem; margin-top: 0.75rem }
p { margin: 0; color: #6b5f5a; font-size: 0.85rem }
.refusal { color: #a8190f }
