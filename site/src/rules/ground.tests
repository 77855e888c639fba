type Small = Int where 0 <= it <= 9

const square = Rect { left: 0, right: 10, front: 0, rear: 10 }

expect area_under([]) == 0
expect area_under([square, square]) == 100
expect area_under([square, Rect { left: 5, right: 15, front: 8, rear: 12 }]) == 130
expect square.without([Rect { ..square, right: 4 }, Rect { ..square, left: 4 }]).is_empty()

test "the area is what counting spots gives" (edges: List<(Small, Small, Small, Small)>) {
  rects = edges.map(((left, right, front, rear)) => Rect { left, right, front, rear })
  var spots = 0
  for x in 0..10 {
    for y in 0..10 {
      if rects.any(rect => rect.has(Spot { x, y })) { spots += 1 }
    }
  }

  expect area_under(rects) == spots
}
