// The code points of width 0 in one line, by the column of the cell that they follow.

// Most lines have none, and pay for just the empty pointer.
pub type Joined { table: Box<Table>? = none }

// Each column has its own list, so that an edit in a long line moves nothing else. The lists stop
// at the furthest column that has needed one.
type Table { lists: List<List<Char>> = [], count: Int = 0 }
  claim @count == @lists.sum(list => list.size)

pub fn Joined.new() -> Joined {
  claim result.count() == 0 and result.column_count() == 0
  claim every column: Int { result.after(column).is_empty() }

  Joined {}
}

// Returns the code points that follow the cell at `column`.
pub fn Joined.after(self, column: Int) -> [Char] {
  if @table is some(table) and 0 <= column < table.lists.size { table.lists[column] } else { [] }
}

// How many columns have a list, even an empty one.
pub spec fn Joined.column_count(self) -> Int { @table?.lists.size else 0 }

pub fn Joined.count(self) -> Int {
  claim result >= 0

  @table?.count else 0
}

// The count is right, and so is 0 only if no column has any.
pub proof fn count_is_total(joined: Joined, size: Size) {
  require joined.column_count() <= size
  claim joined.count() == range_list(0, size).sum(column => joined.after(column).size)
  claim every column: Int { joined.after(column).size <= joined.count() }
}

proof fn sum_of_lists(joined: Joined, start: Size, end: Int) {
  require start <= end <= Int.max_value()
  claim range_list(start, end).sum(column => joined.after(column).size)
    == if joined.table is some(table) {
      table.lists[min(start, table.lists.size)..min(end, table.lists.size)].sum(list => list.size)
    } else {
      0
    }

  decreases end - start

  if start < end { sum_of_lists(joined, start, end - 1) }
}

// Returns how many follow the cells from `start` up to `end`.
pub fn Joined.count_in(self, start: Size, end: Int) -> Int {
  proved require start <= end
  claim result == range_list(start, end).sum(column => @after(column).size)
  claim 0 <= result <= @count()

  proof sum_of_lists(self, start, end)
  table = @table else return 0
  size = table.lists.size
  spec first = min(start, size)
  var count = 0
  for column in min(start, size)..min(end, size) {
    invariant count == table.lists[first..column].sum(list => list.size)

    count += table.lists[column].size
  }

  count
}

pub fn Joined.add(edit self, column: Size, code: Char) {
  claim @count() == (old self).count() + 1
  claim @column_count() == max((old self).column_count(), column + 1)
  claim every other: Int {
    @after(other) == (old self).after(other) + if other == column { [code] } else { [] }
  }

  if @table is none { @table = Box.of(Table {}) }
  if edit @table is some(table) {
    table.lists.grow_to(column + 1, [])
    table.lists[column].push(code)
    table.count += 1
  }
}

// Removes those that follow the cells from `start` up to `end`, and frees their memory.
pub fn Joined.clear(edit self, start: Size, end: Int) {
  proved require start <= end
  claim @count()
    == (old self).count() - range_list(start, end).sum(column => (old self).after(column).size)
  claim @column_count() == (old self).column_count()
  claim every column: Int {
    @after(column) == if start <= column < end { [] } else { (old self).after(column) }
  }

  proof sum_of_lists(self, start, end)
  edit table = @table else return
  spec before = table.lists
  for column in min(start, table.lists.size)..min(end, table.lists.size) {
    invariant table.count
      == (old self).count() - before[min(start, before.size)..column].sum(list => list.size)

    table.count -= table.lists[column].size
    table.lists[column] = []
  }
}

// Removes the columns from `size` on.
pub fn Joined.truncate(edit self, size: Size) {
  claim @count() <= (old self).count() and @column_count() <= size
  claim every column: Int {
    @after(column) == if column < size { (old self).after(column) } else { [] }
  }

  @clear(size, Int.max_value())
  if edit @table is some(table) { table.lists.truncate(size) }
}

// Frees the table if nothing is left in it. Making it again takes time in proportion to the column,
// so this is for a line that has ended, and not for each edit.
pub fn Joined.shrink(edit self) {
  claim @count() == (old self).count() and @column_count() <= (old self).column_count()
  claim every column: Int { @after(column) == (old self).after(column) }

  if @count() == 0 { @table = none }
}
