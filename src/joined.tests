test "code points stay with their column, in the order that they came" {
  var joined = Joined.new()
  joined.add(3, 'a')
  joined.add(1, 'b')
  joined.add(3, 'c')
  expect joined.after(3) == ['a', 'c'] and joined.after(1) == ['b']
  expect joined.after(each(Int.min_value(), -1, 0, 2, 4, Int.max_value())).is_empty()
  expect joined.count() == 3 and joined.count_in(1, 3) == 1 and joined.count_in(2, 99) == 2
}

test "clearing some columns leaves the others" {
  var joined = Joined.new()
  for column in 0..4 { joined.add(column, 'a') }
  joined.clear(1, 3)
  expect List.filled_by(4, column => joined.after(column).size) == [1, 0, 0, 1]
  joined.clear(3, Int.max_value())
  expect joined.count() == 1
}

test "columns that are cut off leave no lists behind" {
  var joined = Joined.new()
  joined.add(0, 'a')
  joined.add(1000, 'b')
  joined.truncate(1)
  expect joined.after(0) == ['a'] and joined.count() == 1 and joined.table?.lists.size == 1
}

test "the table is freed only when it's empty" {
  var joined = Joined.new()
  joined.add(5, 'a')
  joined.shrink()
  expect joined.after(5) == ['a']
  joined.clear(5, 6)
  joined.shrink()
  expect joined.table is none
}
