.frame {
  display: grid;
  grid-template: "rows field" auto ". files" 1.25rem / 1.25rem 1fr;
  padding: 0.6rem 0.6rem 0 0;
  border-radius: 16px;
  background: #4a7439;
  box-shadow: 0 6px 18px -8px #1c3310aa;
  user-select: none;
}

.rows, .files { display: grid; place-items: center; font-size: 0.75rem; color: #eef7e2 }
.rows { grid-area: rows }
.files { grid-area: files; grid-auto-flow: column; grid-auto-columns: 1fr }
.field { grid-area: field; position: relative }
