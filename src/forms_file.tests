import random
import ./entry { Entry }
import ./questionnaire { Question }

fn questions() -> List<Question> {
  [
    Question { name: "idade", answers: Frozen.of(["0", "1", "2"]) },
    Question { name: "sabe ler", answers: Frozen.of(["sim", "n\u{e3}o"]) },
  ]
}

// Each answer is in a group of its own.
fn layout_of(text: Str) -> Layout { Layout.new(text, questions(), [[0, 1, 2], [0, 1]]) }

type Read = form(List<Entry>) | misshapen(cells: Size, expected: Size) | joined(lines: Size)

fn rows_of(text: Str) -> List<Read> {
  layout = layout_of(text)
  source = Source.memory(copy text.bytes)
  var reader = Reader.new(layout, layout.header_bytes, text.size, each(1, 4096))
  var rows = List<Read>()
  while reader.next_row(layout, source) is some(row) {
    rows.push(match row {
      :misshapen(cells, expected, _) => :misshapen(cells, expected)
      :joined(last_line) => :joined(last_line - reader.line + 1)
      :confirms_unknown(_) => panic("no column lists confirmed questions")
      :form => :form(List.filled_by(questions().size, question => entry_of(reader.form, question)))
    })
  }

  rows
}

fn entry_of(form: Form, question: Size) -> Entry {
  if form.codes[question] != no_answer { return :answer(Int(form.codes[question]) - 1) }
  if form.unlisted.has(question) { :unlisted } else { :blank }
}

test "columns are found by name, and others are ignored" {
  expect rows_of("id,sabe ler,note,idade,note\na,sim,\"x,\ny\",2,\n")
    == [:form([:answer(2), :answer(0)])]
}

test "a spreadsheet's semicolons, byte-order mark, spaces and accents are understood" {
  expect rows_of("\u{feff}idade; sabe ler\r\n1 ;na\u{303}o\r\n")
    == [:form([:answer(1), :answer(1)])]
}

test "an empty cell is blank, and any other that isn't an answer is unlisted" {
  expect rows_of("id,idade,sabe ler\na,, \nb,01,Sim\n")
    == [:form([:blank, :blank]), :form([:unlisted, :unlisted])]
}

test "a row of the wrong length isn't taken for a form, and reading goes on" {
  expect rows_of("id,idade,sabe ler\na,1\nb,1,sim,\nc,1,sim\n")
    == [:misshapen(2, 3), :misshapen(4, 3), :form([:answer(1), :answer(0)])]
}

test "a form of one column needs no separator, so any row of several lines may be two" {
  text = "idade\n\"\n1\n\"\n"
  layout = Layout.new(text, questions()[..1], [[0, 1, 2]])
  var reader = Reader.new(layout, layout.header_bytes, text.size, 4096)
  expect reader.next_row(layout, :memory(copy text.bytes)) == :joined(2)
}

// Returns a cell that's full of the other separators, and is only sometimes quoted.
fn busy_cell(edit rng: random.Rng, others: [Text]) -> Text {
  cell = "x" + "{others[rng.below(others.size)]} y".repeat(rng.below(8))
  if rng.chance(0.1) { "\"{cell}\"" } else { cell }
}

test "a file is split as it was written, whatever its cells and its other rows have" (seed: u64) {
  var rng = random.new(seed), others: List<Text> = [",", ";", "\t", "|"]
  separator = others.remove(rng.below(others.size))
  others.truncate(rng.between(1, 3))
  var text = [busy_cell(edit rng, others), "idade", "sabe ler"].join(separator)
  var expected = List<Read>()
  for _ in 0..rng.below(30) {
    (age, size) = (rng.below(3), [1, 2, 3, 3, 3, 4][rng.below(6)])
    cells = [busy_cell(edit rng, others), "{age}", "sim", busy_cell(edit rng, others)]
    text.add("\n{cells[..size].join(separator)}")
    expected.push(if size == 3 { :form([:answer(age), :answer(0)]) } else { :misshapen(size, 3) })
  }

  expect rows_of(text) == expected

  // A mistake in the header is blamed on the right question.
  expect rows_of(text.replace("sabe ler", "sabe lr")) fails :missing_column("sabe ler")
}

test "the latest row is described as it was recorded" {
  text = "id,sabe ler,idade\n\n{each("casa 7", `"casa 7"`)}, Sim,1\n"
  layout = layout_of(text)
  var reader = Reader.new(layout, layout.header_bytes, text.size, 4096)
  _ = reader.next_row(layout, :memory(copy text.bytes))
  expect layout.header_lines == 1 and reader.line == 1
  expect reader.recorded(0) == "casa 7".bytes and reader.recorded(layout.columns[1]) == " Sim".bytes
}

test "a bad header or a stray quote stops the reading" {
  expect rows_of("") fails :no_header
  expect rows_of("id,idade,sabe lr\n") fails :missing_column("sabe ler")
  expect rows_of("idade,sabe ler,idade\n") fails :repeated_column("idade")
  expect rows_of("id,idade,sabe ler\na,\"1,sim\nb,1,sim\n") fails :bad_csv(_, 0)
}
