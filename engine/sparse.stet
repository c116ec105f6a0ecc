// A list that only has the items from the first that was needed to the last, such as the rows that
// a stroke has reached. Finding one is a subtraction, where a Map would hash.

pub data Sparse<Item: Owned> { first: Size = 0, items: List<Item> = [] }

pub inline fn Sparse.get(self, number: Int) -> edit Item? { @items.get(number - @first) }

pub spec fn Sparse.item<Item: Owned + Copy>(self, number: Int, blank: Item) -> Item {
  @items.get(number - @first) else blank
}

// The number after its last item's.
pub spec fn Sparse.end(self) -> Int { @first + @items.size }

// Returns a copy that has only those of its items that are in start..end.
pub fn Sparse.excerpt<Item: Owned + Copy>(self, start: Int, end: Int) -> Sparse<Item> {
  (first, last) = (max(start, @first), min(end, @first + @items.size))
  if first >= last { return Sparse {} }
  Sparse { first, items: copy @items[first - @first..last - @first] }
}

// These two are for items that have been included.

pub inline fn Sparse.at(self, number: Size) -> edit Item { @items[number - @first] }

pub inline fn Sparse.range(self, start: Size, end: Size) -> edit [Item] {
  @items[start - @first..end - @first]
}

// Makes sure that the items start..end are there. New ones are blank.
pub inline fn Sparse.include<Item: Owned + Copy>(edit self, start: Size, end: Size, blank: Item) {
  claim if start < end {
    @first <= start and end <= @end() <= max(end, (old self).end())
  }

  claim every number: Int {
    identical(@item(number, blank), (old self).item(number, blank))
  }

  if start < @first or end > @first + @items.size { @grow(start, end, blank) }
}

fn Sparse.grow<Item: Owned + Copy>(edit self, start: Size, end: Size, blank: Item) {
  claim if start < end {
    @first <= start and end <= @end() <= max(end, (old self).end())
  }

  claim every number: Int {
    identical(@item(number, blank), (old self).item(number, blank))
  }

  if @items.is_empty() { @first = start }
  if start < @first {
    // Growing by half at once keeps a stroke that heads toward 0 from moving every item each time.
    first = max(min(start, @first - @items.size / 2), 0)
    @items.replace_range(0, 0, List.filled(@first - first, blank))
    @first = first
  }

  @items.grow_to(end - @first, blank)
}
