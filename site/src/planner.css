.planner {
  position: absolute;
  top: 50%;
  right: max(24px, 50vw - 600px);
  width: 440px;
  max-height: calc(100% - 32px);
  display: flex;
  flex-direction: column;
  translate: 0 -50%;
}

hgroup > * { margin: 0 }
.tickets { display: grid; grid-auto-rows: max-content; gap: 8px; overflow: hidden auto }
.tickets small { color: #6b5a5e }
.primary { flex: 1 }
.settings { column-gap: 28px }

.ticket { display: flex; flex: 1; align-items: center; gap: 10px }
.ticket svg { width: 42px; height: 32px; flex: none; overflow: visible }
.name { flex: 1; font-weight: 600 }
.rate { white-space: nowrap; color: #6b5a5e }

.order {
  flex: none;
  width: 28px;
  line-height: 24px;
  border: 2px solid var(--ink);
  border-radius: 50%;
  background: var(--tone);
  text-align: center;
}

@media (orientation: portrait) {
  .planner { inset: auto 8px 8px; width: auto; max-height: 50%; translate: none }
}

/* Where there's little room, the whole panel scrolls and its buttons come before the tickets. */
@media (orientation: portrait), (max-height: 600px) {
  .planner { overflow: auto; font-size: 0.9rem }
  .planner.has-legs { padding-top: 0; scroll-padding: 96px 0 8px }
  .tickets { overflow: visible; order: 1 }
  .settings { order: 2 }
}

@media (orientation: landscape) and (max-width: 567px) {
  .planner { right: 8px; width: 70%; max-height: calc(100% - 16px) }
  .planner.has-legs { scroll-padding-top: 120px }
}

/* In the narrowest panels, the longest names leave no room for a picture. */
@media (max-width: 349px), (orientation: landscape) and (max-width: 479px) {
  .ticket { gap: 4px }
  .ticket svg { display: none }
}
