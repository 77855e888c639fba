// Shows that adding up the areas of pieces that don't overlap is the same as counting spots.
part of ground

spec fn exact_area(rect: Rect) -> Int {
  max(0, rect.right - rect.left) * max(0, rect.rear - rect.front)
}

spec fn is_within(rect: Rect, field: Rect) -> Bool {
  rect.is_empty()
    or (field.left <= rect.left
      and rect.right <= field.right
      and field.front <= rect.front
      and rect.rear <= field.rear)
}

// Returns how many of the rectangle's spots are in the column at `x`.
spec fn depth_at(rect: Rect, x: Int) -> Int {
  if rect.left <= x < rect.right { max(0, rect.rear - rect.front) } else { 0 }
}

// If `f` is `amount` from `low` to `high`, and 0 elsewhere, its sum is a product.
proof fn sum_of_band(from: Int, to: Int, low: Int, high: Int, amount: Int, f: fn(Int) -> Int) {
  require every i in from..to {
    f(i) == (if low <= i < high { amount } else { 0 })
  }

  decreases to - from
  claim range_list(from, to).sum(f) == amount * max(0, min(to, high) - max(from, low))

  if from < to { sum_of_band(from, to - 1, low, high, amount, f) }
}

proof fn column_adds_up(rects: [Rect], pieces: [Rect], field: Rect, x: Int) {
  require every spot: Spot { layers(pieces, spot) == Int(covers(rects, spot)) }
  require every piece in pieces { is_within(piece, field) }
  require field.left <= x < field.right

  spec ys = range_list(field.front, field.rear)
  claim ys.count(y => rects.any(it => is_over(it, x, y))) == pieces.sum(it => depth_at(it, x))

  prove every it in pieces { depth_at(it, x) == ys.sum(y => Int(is_over(it, x, y))) } by {
    sum_of_band(
      field.front,
      field.rear,
      it.front,
      it.rear,
      Int(it.left <= x < it.right),
      y => Int(is_over(it, x, y)),
    )
  }

  prove every y in ys {
    Int(rects.any(it => is_over(it, x, y))) == pieces.sum(it => Int(is_over(it, x, y)))
  } by {
    prove layers(pieces, Spot { x, y }) == Int(covers(rects, Spot { x, y }))
  }

  sum_by_rows_or_columns(
    pieces,
    ys,
    (it, y) => Int(is_over(it, x, y)),
    it => depth_at(it, x),
    y => Int(rects.any(it => is_over(it, x, y))),
  )
}

proof fn pieces_add_up(rects: [Rect], pieces: [Rect], field: Rect) {
  require every spot: Spot { layers(pieces, spot) == Int(covers(rects, spot)) }
  require field.encloses(rects)
  claim pieces.sum(exact_area) == spots_under(rects, field)

  // A piece is within the field, since two of its opposite corners are.
  prove every it in pieces {
    if not it.is_empty() { is_within(it, field) }
  } by {
    prove covers(rects, Spot { x: it.left, y: it.front })
    prove covers(rects, Spot { x: it.right - 1, y: it.rear - 1 })
  }

  xs = range_list(field.left, field.right)
  ys = range_list(field.front, field.rear)
  prove every it in pieces { exact_area(it) == xs.sum(x => depth_at(it, x)) } by {
    sum_of_band(
      field.left,
      field.right,
      it.left,
      it.right,
      max(0, it.rear - it.front),
      x => depth_at(it, x),
    )
  }

  prove every x in xs {
    ys.count(y => rects.any(it => is_over(it, x, y))) == pieces.sum(it => depth_at(it, x))
  } by {
    column_adds_up(rects, pieces, field, x)
  }

  sum_by_rows_or_columns(
    pieces,
    xs,
    depth_at,
    exact_area,
    x => ys.count(y => rects.any(it => is_over(it, x, y))),
  )
}
