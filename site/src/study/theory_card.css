header, footer {
  display: flex;
  flex-wrap: wrap;
  gap: 0.4rem 1rem;
  align-items: center;
  justify-content: space-between;
  margin: 0;
}

header { column-gap: 0.5rem }
header label { margin: 0; font-size: 0.88rem }
.agreement { flex: 1 1 9rem; margin: 0; font-size: 0.92rem; color: var(--muted-foreground) }
.agreement.wrong { color: var(--wrong) }
.submit { height: 2.6rem; font-weight: 700; color: white; background: #3554b8 }
.submit:hover { background: #2a459c }
.doubt { display: flex; flex-wrap: wrap; gap: 0.3rem 1rem; align-items: center }
.doubt p { margin: 0; font-size: 0.92rem; font-weight: 600; color: var(--primary-text) }
