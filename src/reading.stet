// What it means for a form to have been read from a row's cells.
import ./coded { Coded }
import ./confirmations { are_named }
import ./entry { Entry }
import ./form { Form, no_answer }
import ./groups { is_in_group }
import ./layout { Layout, is_blank, spellings }

// Each entry is what's in its question's cell.
pub spec fn are_written(recorded: [Entry], cells: [[u8]], layout: Layout) -> Bool {
  recorded.size == layout.columns.size and every question, entry in recorded {
    cells.get(layout.columns[question]) is some(cell) and match entry {
      :blank => is_blank(cell)
      :answer(at) => layout.offered[question].answers.get(at) is some(answer)
        and spellings(cell).has(answer.bytes)
      :unlisted => layout.is_unlisted(question, cell)
    }
  }
}

// The same, in terms of the form's codes.
pub spec fn has_read(form: Form, cells: [[u8]], layout: Layout) -> Bool {
  form.has_used_right() and has_read_before(layout.questions.size, form, cells, layout)
}

// The same for the questions whose columns are before `end`, which have all the unlisted answers.
pub spec fn has_read_before(end: Int, form: Form, cells: [[u8]], layout: Layout) -> Bool {
  form.unlisted.all_distinct(question => question)
    and (every question in form.unlisted {
      layout.columns.get(question) is some(column) and column < end
    })
    and every question, column in layout.columns {
      if column < end { has_read_cell(question, form, cells, layout) }
    }
}

pub spec fn has_read_cell(question: Size, form: Form, cells: [[u8]], layout: Layout) -> Bool {
  layout.columns.get(question) is some(column)
    and cells.get(column) is some(cell)
    and form.codes.get(question) is some(code)
    and if form.unlisted.has(question) {
      code == no_answer and layout.is_unlisted(question, cell)
    } else {
      layout.has_code(question, cell, code)
    }
}

// The confirmed questions are those that the row names, and there are none without such a column.
pub spec fn are_confirmed_in(confirmed: [u64], cells: [[u8]], layout: Layout) -> Bool {
  found = layout.confirmations else return are_named(confirmed, [], layout.offered)
  cells.get(found.column) is some(cell) and are_named(confirmed, cell.parts(';'), layout.offered)
}

// This is what `Checker.advise` asks of a form.
pub proof fn codes_are_as_written(form: Form, cells: [[u8]], layout: Layout, coded: Coded) {
  require has_read(form, cells, layout)
  require layout.offered == coded.questionnaire.questions, layout.groups == coded.groups
  claim any recorded: List<Entry> {
    are_written(recorded, cells, layout) and coded.is_read_as(recorded, form)
  }

  recorded =
    range_list(0, layout.columns.size).map(question => entry_of(question, form, cells, layout))
  prove every question, entry in recorded {
    form.unlisted.has(question) == (entry is :unlisted) and match entry {
      :answer(at) =>
        is_answer(at, question, form, cells, layout) and at < layout.offered[question].answers.size
      :blank => form.codes[question] == no_answer and is_blank(cells[layout.columns[question]])
      :unlisted => form.codes[question] == no_answer
        and layout.is_unlisted(question, cells[layout.columns[question]])
    }
  } by {
    if not form.unlisted.has(question) and form.codes[question] != no_answer {
      prove any at in 0..layout.offered[question].answers.size {
        is_answer(at, question, form, cells, layout)
      }
    }
  }
}

spec fn entry_of(question: Int, form: Form, cells: [[u8]], layout: Layout) -> Entry {
  offered = layout.offered.get(question) else return :blank
  if form.unlisted.has(Size(question)) { return :unlisted }
  at = range_list(0, offered.answers.size)
      .find_where(each => is_answer(each, question, form, cells, layout))
    else return :blank
  :answer(Size(at))
}

spec fn is_answer(at: Int, question: Int, form: Form, cells: [[u8]], layout: Layout) -> Bool {
  layout.columns.get(question) is some(column)
    and cells.get(column) is some(cell)
    and form.codes.get(question) is some(code)
    and layout.offered[question].answers.get(at) is some(answer)
    and spellings(cell).has(answer.bytes)
    and is_in_group(layout.groups[question], at, code - 1)
}
