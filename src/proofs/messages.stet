part of messages

// One more item either starts a new part or joins the last.
proof fn split_one_more(items: [Int], item: Int, splits: fn(Int) -> Bool) {
  spec parts = items.split_where(splits)
  spec last = parts.size - 1

  decreases items.size

  claim (items + [item]).split_where(splits)
    == if splits(item) { parts + [[]] } else { parts[..last] + [parts[last] + [item]] }

  if items.find_where(splits) is some(end) {
    prove (items + [item]).find_where(splits) == end
    prove (items + [item])[end + 1..] == items[end + 1..] + [item]
    split_one_more(items[end + 1..], item, splits)
  } else {
    prove (items + [item]).find_where(splits) == if splits(item) { items.size } else { none }
  }
}
