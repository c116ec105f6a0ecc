const square = Rect { left: 10, top: 10, right: 20, bottom: 20 }

test "an empty rectangle adds nothing to a union, wherever it is" {
  line = Rect { left: 50, top: 0, right: 50, bottom: 90 }
  expect square.union(line) == square and line.union(square) == square
}

test "a union is no larger than it has to be" {
  other = Rect { left: 15, top: 2, right: 30, bottom: 4 }
  expect square.union(other) == Rect { left: 10, top: 2, right: 30, bottom: 20 }
}

test "clipping keeps what's inside the edges" {
  expect square.clip(-5, 12, 15, 1 << 40) == Rect { left: 10, top: 12, right: 15, bottom: 20 }
  expect square.clip(20, 0, 30, 30) == Rect.empty()
}

test "a rectangle that's partly above or left of the canvas can be joined and clipped" {
  other = Rect { left: -30, top: -2, right: -15, bottom: 4 }
  expect square.union(other) == Rect { left: -30, top: -2, right: 20, bottom: 20 }
  expect other.clip(-20, -9, 0, 0) == Rect { left: -20, top: -2, right: -15, bottom: 0 }
}
