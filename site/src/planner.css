.planner { position: absolute; display: flex; flex-direction: column }

hgroup > * { margin: 0 }
.tickets { display: grid; grid-auto-rows: max-content; gap: 8px; overflow: hidden auto }
.tickets small { color: #6b5a5e }
.primary { flex: 1 }
.settings { column-gap: 28px }

.ticket { display: flex; flex: 1; align-items: center; gap: 10px }
.ticket svg { width: 42px; height: 32px; flex: none; overflow: visible }
.name { flex: 1; font-weight: 600 }
.rate { white-space: nowrap; color: #6b5a5e }

.order {
  flex: none;
  width: 28px;
  line-height: 24px;
  border: 2px solid var(--ink);
  border-radius: 50%;
  background: var(--tone);
  text-align: center;
}
