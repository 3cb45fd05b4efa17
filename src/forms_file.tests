const questions: List<Question> = [
  Question { name: "idade", answers: ["0", "1", "2"] },
  Question { name: "sabe ler", answers: ["sim", "n\u{e3}o"] },
]

fn rows_of(text: Str) -> List<Row> {
  var reader = Reader.new(text, questions), rows = List<Row>()
  while reader.next_row() is some(row) { rows.push(row) }
  rows
}

test "columns are found by name, and others are ignored" {
  expect rows_of("id,sabe ler,note,idade,note\na,sim,\"x,\ny\",2,\n")
    == [:form([:answer(2), :answer(0)])]
}

test "a spreadsheet's semicolons, byte-order mark, spaces and accents are understood" {
  expect rows_of("\u{feff}idade; sabe ler\r\n1 ;na\u{303}o\r\n")
    == [:form([:answer(1), :answer(1)])]
}

test "an empty cell is blank, and any other that isn't an answer is unlisted" {
  expect rows_of("id,idade,sabe ler\na,, \nb,01,Sim\n")
    == [:form([:blank, :blank]), :form([:unlisted, :unlisted])]
}

test "a row of the wrong length isn't taken for a form, and reading goes on" {
  expect rows_of("id,idade,sabe ler\na,1\nb,1,sim,\nc,1,sim\n")
    == [:misshapen(2, 3), :misshapen(4, 3), :form([:answer(1), :answer(0)])]
}

test "the latest row is described as it was recorded" {
  var reader = Reader.new("id,sabe ler,idade\n\ncasa 7, Sim,1\n", questions)
  _ = reader.next_row()
  expect reader.line() == 3 and reader.form_name() == "casa 7" and reader.recorded(1) == " Sim"
}

test "a bad header or a stray quote stops the reading" {
  expect rows_of("") fails :no_header
  expect rows_of("id,idade,sabe lr\n") fails :missing_column("sabe ler")
  expect rows_of("idade,sabe ler,idade\n") fails :repeated_column("idade")
  expect rows_of("id,idade,sabe ler\na,\"1,sim\nb,1,sim\n") fails :bad_csv(_)
}
