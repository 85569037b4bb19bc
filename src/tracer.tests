test "a trace strides over a notch of two cells, and ends at a longer one" {
  (notch, pieces) = each((2, 1), (3, 2))
  fold = Fold { across: vec2(1.0, 0.0), sharpness: 0.5 }
  crest: List<Fold?> = List.filled_by(20, y => if 8 <= y < 8 + notch { none } else { some(fold) })
  expect trace_all(Shape { columns: 1, rows: 20 }, :ridge, crest, 5).size == pieces
}
