// A short list for each of many tasks. They share one block of memory, since a million lists of
// their own are slow to make, so each has only the room that it was given at first.

// A list's items are `items[firsts[list]..ends[list]]`, and its room ends where the next one's
// begins.
pub type Lists<T: Plain> { items: List<T>, firsts: List<Size>, ends: List<Size> }
  claim @firsts.size == @ends.size + 1
  claim every list, end in @ends { @firsts[list] <= end <= @firsts[list + 1] <= @items.size }
  claim every later, first in @firsts {
    every list in 0..later { @firsts[list] <= first }
  }

// Returns `count` empty lists. The room that isn't used yet holds `blank`.
pub fn Lists.with_room<T: Plain>(count: Size, blank: T, room_for: fn(Size) -> Size) -> Lists<T> {
  claim result.size() == count and every list in 0..count { result.items_of(list).is_empty() }

  var firsts = List<Size>(), room: Size = 0
  firsts.reserve(count + 1)
  for list in 0..count {
    firsts.push(room)
    room += room_for(list)
  }

  ends = copy firsts
  firsts.push(room)
  Lists { items: List.filled(room, blank), firsts, ends }
}

pub fn Lists.size(self) -> Size { @ends.size }

// A list that isn't there has no items.
pub spec fn Lists.items_of(self, list: Int) -> [T] {
  if 0 <= list < @ends.size { @items[@firsts[list]..@ends[list]] } else { [] }
}

pub fn Lists.at(self, list: Size) -> edit [T] { @items[@firsts[list]..@ends[list]] }

pub fn Lists.add(edit self, list: Size, item: T) {
  require list < @size(), @ends[list] < @firsts[list + 1]
  claim @size() == old @size()
  claim @items_of(list) == old @items_of(list) + [item]
  claim every other: Int {
    if other != list { @items_of(other) == old @items_of(other) }
  }

  @items[@ends[list]] = item
  @ends[list] += 1
}

pub fn Lists.map<T: Plain, U: Plain>(self, convert: fn(T) -> U) -> Lists<U> {
  Lists { items: @items.map(convert), firsts: @firsts, ends: @ends }
}

// Drops the items that don't pass, given their lists. That frees their room.
pub fn Lists.keep(edit self, passes: fn(Size, T) -> Bool) {
  for list in 0..@size() {
    var end = @firsts[list]
    for at in end..@ends[list] {
      if not passes(list, @items[at]) { continue }
      @items[end] = @items[at]
      end += 1
    }

    @ends[list] = end
  }
}
