// Rectangles of ground. x runs from the left lot line and y from the front one, as seen from the
// street. A spot is a square of ground that's a 300th of a foot each way.
part proofs/ground

pub data Spot { x: Int, y: Int }
pub data Rect { left: Int, right: Int, front: Int, rear: Int }

pub fn Rect.has(self, spot: Spot) -> Bool { @left <= spot.x < @right and @front <= spot.y < @rear }

pub fn Rect.is_empty(self) -> Bool { @left >= @right or @front >= @rear }

pub fn Rect.area(self) -> Int {
  if @is_empty() { 0 } else { (@right - @left) * (@rear - @front) }
}

pub fn Rect.overlap(self, other: Rect) -> Rect {
  Rect {
    left: max(@left, other.left),
    right: min(@right, other.right),
    front: max(@front, other.front),
    rear: min(@rear, other.rear),
  }
}

pub spec fn covers(rects: [Rect], spot: Spot) -> Bool { rects.any(rect => rect.has(spot)) }

spec fn layers(rects: [Rect], spot: Spot) -> Int { rects.count(rect => rect.has(spot)) }

// Returns what's left, in up to four pieces.
fn Rect.without_hole(self, hole: Rect) -> List<Rect> {
  claim every spot: Spot {
    layers(result, spot) == (if @has(spot) and not hole.has(spot) { 1 } else { 0 })
  }

  cut = @overlap(hole)
  if cut.is_empty() { return [self] }
  pieces = [
    Rect { ..self, rear: cut.front },
    Rect { ..self, front: cut.rear },
    Rect { ..cut, left: @left, right: cut.left },
    Rect { ..cut, left: cut.right, right: @right },
  ]
  pieces.filter(piece => not piece.is_empty())
}

fn cut_out(rects: [Rect], hole: Rect) -> List<Rect> {
  claim every spot: Spot {
    layers(result, spot) == (if hole.has(spot) { 0 } else { layers(rects, spot) })
  }

  var pieces = List<Rect>()
  for rect in rects { pieces.append(rect.without_hole(hole)) }
  pieces
}

// Returns the ground that's in none of the holes, in pieces that don't overlap.
pub fn Rect.without(self, holes: [Rect]) -> List<Rect> {
  claim every spot: Spot {
    layers(result, spot) == (if @has(spot) and not covers(holes, spot) { 1 } else { 0 })
  }

  claim every piece in result { not piece.is_empty() }

  var pieces: List<Rect> = [self]
  for at, hole in holes {
    invariant every spot: Spot {
      layers(pieces, spot) == (if @has(spot) and not covers(holes[..at], spot) { 1 } else { 0 })
    }

    pieces = cut_out(pieces, hole)
  }

  pieces.filter(piece => not piece.is_empty())
}

// Returns the same ground in pieces that don't overlap.
pub fn merge(rects: [Rect]) -> List<Rect> {
  claim every spot: Spot {
    layers(result, spot) == (if covers(rects, spot) { 1 } else { 0 })
  }

  var pieces = List<Rect>()
  for at, rect in rects { pieces.append(rect.without(rects[..at])) }
  pieces
}

// This is what an area means: the number of spots in `field` that are under any of the rectangles.
pub spec fn spots_under(rects: [Rect], field: Rect) -> Int {
  range_list(field.left, field.right).sum(x => {
    range_list(field.front, field.rear).count(y => rects.any(it => is_over(it, x, y)))
  })
}

spec fn is_over(rect: Rect, x: Int, y: Int) -> Bool {
  rect.left <= x < rect.right and rect.front <= y < rect.rear
}

pub spec fn Rect.encloses(self, rects: [Rect]) -> Bool {
  every spot: Spot {
    if covers(rects, spot) { @has(spot) }
  }
}

// Ground that's under several of the rectangles counts once.
pub fn area_under(rects: [Rect]) -> Int {
  claim every field: Rect {
    if field.encloses(rects) { result == spots_under(rects, field) }
  } by {
    pieces_add_up(rects, merge(rects), field)
  }

  merge(rects).sum(piece => piece.area())
}
