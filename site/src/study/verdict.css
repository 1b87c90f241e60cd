.evidence { width: min(100%, 19rem, 42dvh); border: 5px solid #4a7439; border-radius: 12px }
.finding { font-weight: 600 }
.delighted { width: 9rem; margin-top: 1.4rem; animation: bounce 420ms ease-out 6 alternate }

@keyframes bounce {
  to { translate: 0 -1.6rem; rotate: -8deg }
}
