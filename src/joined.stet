// The code points of width 0 in one line, by the column of the cell that they follow.

// Most lines have none, and pay for just the empty pointer.
pub type Joined { table: Box<Table>? = none }

// Each column has its own list, so that an edit in a long line moves nothing else. The lists stop
// at the furthest column that has needed one.
type Table { lists: List<List<Char>> = [], count: Int = 0 }
  claim @count == @lists.sum(list => list.size)

pub fn Joined.new() -> Joined {
  claim result.count() == 0 and every column: Int { result.after(column).is_empty() }

  Joined {}
}

// Returns the code points that follow the cell at `column`.
pub fn Joined.after(self, column: Int) -> [Char] {
  if @table is some(table) and 0 <= column < table.lists.size { table.lists[column] } else { [] }
}

// How many columns have a list, even an empty one.
pub spec fn Joined.column_count(self) -> Int { @table?.lists.size else 0 }

pub fn Joined.count(self) -> Int { @table?.count else 0 }

// Returns how many follow the cells from `start` up to `end`.
pub fn Joined.count_in(self, start: Size, end: Int) -> Int {
  claim result == range_list(start, end).sum(column => @after(column).size)
  claim 0 <= result <= @count()

  table = @table else return 0
  var count = 0
  for column in start..min(end, table.lists.size) { count += table.lists[column].size }
  count
}

pub fn Joined.add(edit self, column: Size, code: Char) {
  claim @count() == (old self).count() + 1
  claim every other: Int {
    @after(other) == (old self).after(other) + if other == column { [code] } else { [] }
  }

  if @table is none { @table = Box.of(Table {}) }
  if edit @table is some(table) {
    table.lists.grow_to(column + 1, [])
    table.lists[column].push(code)
    table.count += 1
  }
}

// Removes those that follow the cells from `start` up to `end`, and frees their memory.
pub fn Joined.clear(edit self, start: Size, end: Int) {
  claim @count() == (old self).count() - (old self).count_in(start, end)
  claim every column: Int {
    @after(column) == if start <= column < end { [] } else { (old self).after(column) }
  }

  edit table = @table else return
  for column in start..min(end, table.lists.size) {
    table.count -= table.lists[column].size
    table.lists[column] = []
  }
}

// Removes the columns from `size` on.
pub fn Joined.truncate(edit self, size: Size) {
  claim @count() <= (old self).count() and @column_count() <= size
  claim every column: Int {
    @after(column) == if column < size { (old self).after(column) } else { [] }
  }

  @clear(size, Int.max_value())
  if edit @table is some(table) { table.lists.truncate(size) }
}

// Frees the table if nothing is left in it. Making it again takes time in proportion to the column,
// so this is for a line that has ended, and not for each edit.
pub fn Joined.shrink(edit self) {
  claim @count() == (old self).count()
  claim every column: Int { @after(column) == (old self).after(column) }

  if @count() == 0 { @table = none }
}
