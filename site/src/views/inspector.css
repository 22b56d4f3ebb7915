.inspector { display: grid; gap: 6px; padding: 10px 12px; border-radius: 8px; background: var(--well) }
header, .setting { display: flex; align-items: center; gap: 6px }
h3 { flex: 1; margin: 0; font-size: 18px; color: var(--gold) }
p { margin: 0 }
.small { background: #433a54 }
.setting input { flex: 1; min-width: 0 }
.setting b { width: 1.4em; text-align: right; font-size: 20px; color: var(--soup) }
