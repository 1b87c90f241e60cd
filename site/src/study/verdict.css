.evidence { width: min(100%, 20rem, max(42dvh, 10rem)) }
svg { display: block; width: 100% }
.finding { font-weight: 600 }
.delighted { width: 9rem; margin-top: 1.4rem; animation: bounce 420ms ease-out 6 alternate }

@keyframes bounce {
  to { translate: 0 -1.6rem; rotate: -8deg }
}
