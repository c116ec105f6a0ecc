test "items keep their numbers as the list grows either way" (ranges: List<(u8, u8)>) {
  var sparse = Sparse<Int> {}, counts = List.filled(300, 0)
  for (start, size) in ranges {
    end = Int(start) + size % 8
    sparse.include(start, end, 0)
    for edit count in sparse.range(start, end) { count += 1 }
    for edit count in counts[start..end] { count += 1 }
  }

  for number, count in counts { expect (sparse.get(number) else 0) == count }
}
