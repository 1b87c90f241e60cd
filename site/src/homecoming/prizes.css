ul { display: grid; gap: 0.6rem; margin: 0; padding: 0; list-style: none }
li { display: flex; gap: 0.8rem; align-items: center; margin: 0 }
.large { font-size: 1.4rem }
small { display: block; font-size: 0.88rem; color: var(--muted-foreground) }

.sheet.arrival { justify-items: center; border-color: var(--primary); text-align: center; background: var(--chosen) }
.sheet.arrival h2 { font-size: 1.7rem }
.flock { display: flex; max-width: 100%; padding-top: 0.8rem }
.flock div { width: 5.5rem; min-width: 0; animation: skip 260ms ease-out 8 alternate }
.button { min-height: max(2.6rem, var(--control-height)); font-weight: 700 }

@keyframes skip {
  to { translate: 0 -1rem; rotate: -6deg }
}
