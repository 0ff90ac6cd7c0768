import ./units { room }

test "thicker clay has a lower limit" {
  for (thickness, limit) in [(1, 300), (5, 300), (6, 250), (10, 150), (25, 60), (100, 15)] {
    expect Piece { thickness, moisture: :dry }.limit_at(room) == limit
  }
}

test "damp clay has a quarter of the limit until it reaches 120 degrees" {
  piece = Piece { thickness: 10, moisture: :damp }
  expect piece.limit_at(120 * degree - 1) == 37
  expect piece.limit_at(120 * degree) == 150
}

test "a stated limit can lower the limit, but not raise it" {
  expect Piece { thickness: 10, moisture: :dry, stated_limit: 80 }.limit_at(room) == 80
  expect Piece { thickness: 10, moisture: :dry, stated_limit: 500 }.limit_at(room) == 150
}

test "the most delicate piece depends on the temperature" {
  pieces = [Piece { thickness: 6, moisture: :damp }, Piece { thickness: 15, moisture: :dry }]
  expect limit_at(pieces, room) == 62
  expect limit_at(pieces, dry_from) == 100
}
