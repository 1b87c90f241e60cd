import ../rules/board

// A border round a drawing of the board, with the letters and numbers that name its squares.
pub view Frame(children: view()) {
  <div class="frame">
    <div class="rows" aria-hidden="true">
      for row in 0..board.side { <span>{board.row_name(row)}</span> }
    </div>
    <div class="field">children()</div>
    <div class="files" aria-hidden="true">
      for column in 0..board.side { <span>{board.column_name(column)}</span> }
    </div>
  </div>
}
