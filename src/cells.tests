import random
import ./sample_files

fn padded(text: Str) -> List<u8> { concat([text, [stopper], ",".repeat(padding - 1)]) }

fn Cells.missed(self) -> List<Size> {
  var columns = List<Size>()
  while @next_missed(columns.last().map(last => last + 1) else 0) is some(column) {
    columns.push(column)
  }

  columns
}

test "a row is left alone unless it's simple and has the right number of cells" {
  var cells = Cells.new(2)
  columns = Columns.new([], [none, none])
  for row in ["a,b\n", ",\n", "a,b\r\n"] {
    expect cells.read(padded(row + "c,d\n"), Tables.new(','), columns) == row.size
  }

  for row in ["", "\n", "a\n", "a,b,\n", "a,b", "a,b\r", "a,b\rc\n", "a,\"b\"\n", "a,b\"\n"] {
    expect cells.read(padded(row), Tables.new(','), columns) is none
  }

  var one_cell = Cells.new(1)
  expect one_cell.read(padded("\r\n"), Tables.new(','), columns) is none
}

test "a short answer isn't missed, unless it ends the row" {
  var tables = Tables.new(','), cells = Cells.new(5)
  table = tables.add(["no", "fourteen bytes", "fourteen bytes!"], [0, 1, 2])
  columns = Columns.new([table], List<Size?>.filled(5, 0))
  _ = cells.read(padded("no,,fourteen bytes,fourteen bytes!,no\n"), tables, columns)
  expect cells.codes[..5] == [1, 0, 2, 0, 0]
  missed = cells.missed()
  expect missed == [3, 4]
}

test "each cell is where a split puts it, and has its own code or is missed" (seed: u64) {
  var rng = random.new(seed), tables = Tables.new(';')
  answers = sample_files.random_answers(edit rng, 1 + rng.below([12, 12, 900][rng.below(3)]))
    .filter(each => not each.has('"'))
  table = tables.add(answers, List.filled_by(answers.size, at => at))
  choices = answers + ["", "?", "\u{0}", ":"] + answers.map(answer => answer[1..])
  count = 2 + rng.below([4, 40, 200][rng.below(3)])
  columns = Columns.new([table], List<Size?>.filled(count, 0))
  var cells = Cells.new(count)
  for _ in 0..4 {
    (used, blank_share) = (rng.below(count + 1), rng.float())
    row = List.filled_by(count, at => {
      if at >= used or rng.chance(blank_share) { "" } else { choices[rng.below(choices.size)][..] }
    })

    line = row.join(";") + ["\n", "\r\n"][rng.below(2)]
    text = padded(line + line)
    expect cells.read(text, tables, columns) == line.size
    expect row[cells.used..].all(cell => cell.is_empty())
    missed = cells.missed()
    for column, cell in row {
      expect cells.cell(text, column) == cell.bytes
      expected = if missed.has(column) { no_answer } else { tables.find(table, cell) }
      expect (if column < cells.used { cells.codes[column] } else { no_answer }) == expected
    }
  }
}
