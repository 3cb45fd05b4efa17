// These tests run the real main on a simulated machine. So do those in end_to_end/, which has a
// file for each topic, and uses the helpers here.
import server/scenarios { CommandResult, read_file, run_command, write_file }

pub const sample_rules: [u8] = embed "../sample/rules.txt"
pub const sample_forms: [u8] = embed "../sample/forms.csv"
pub const second_round: [u8] = embed "../sample/second_round.csv"

pub const child_rules = """
  question age: 0..120
  question married: no, yes
  forbid a child isn't married: age = 0..13; married = yes
  """

pub const work_rules = """
  question age: 0..120
  question married: yes, no
  question work: none, fishing
  forbid child: age = 0..13; married = yes
  forbid too young to work: age = 0..9; work != none
  """

pub const river_rules = """
  question age: 0..120
  question status: single, married
  question work: none, fishing
  forbid a child has never married: age = 0..13; status = married
  forbid work is only recorded from 10: age = 0..9; work = fishing
  """

pub fn with_tool(scene: fn()) { scenarios.run(main, autostart: false, scene) }

// With main's own sizes, a test's file would be one piece, and none of its forms would be slow. A
// smaller scale lets a few rows take the same paths as a census.
pub data Scale { sizes: Sizes, allowance: Size = form_allowance }

pub fn with_tool_at(scale: Scale, scene: fn()) {
  scenarios.run(() => run_command_line(scale.sizes, scale.allowance), autostart: false, scene)
}

// A piece has a few rows, and the buffer is refilled within it.
pub const small_pieces = Scale { sizes: Sizes { piece: 200, buffer: 70 } }

// A row spans several pieces, so they start inside cells, quotes and line breaks.
pub const tiny_pieces = Scale { sizes: Sizes { piece: 5, buffer: 3 } }

// A piece has a row or two, and so little effort that some are checked again in their turn.
pub const slow_pieces = Scale { sizes: Sizes { piece: 97, buffer: 50, effort: 20_000 } }

// The pieces are as short, and many of the random forms use up their allowance.
pub const small_allowance = Scale { sizes: Sizes { piece: 97, buffer: 50 }, allowance: 2000 }

pub fn check(rules_text: [u8], forms_text: [u8], options: Str = "") -> CommandResult {
  write_file("rules", rules_text)
  write_file("forms", forms_text)
  run_command("rules forms {options}")
}

pub fn refusal(message: Str) -> CommandResult {
  CommandResult { exit_code: 2, stderr: "boatcheck: {message}\n" }
}

test "the sample gets README's report, and its forms are left as they were" with scenarios {
  stdout = """
    house 1/2 (line 3): ask again: age
      a child has never married: age = 4; marital status = married
      secondary school starts at 13: age = 4; schooling = secondary
      work is only recorded from 10: age = 4; work = fishing
    house 2/1 (line 5): ask again: sex
      only women give birth: sex = male; children born = 2
    house 3/1 (line 6): ask again: can read
      the rules together forbid: can read = no; work = teaching
    house 3/2 (line 7): ask again: marital status
      not one of the listed answers: marital status = maried
    6 forms: 2 consistent, 4 to revisit

    """
  with_tool(() => {
    expect check(sample_rules, sample_forms) == CommandResult { exit_code: 1, stdout }
    expect read_file("forms")?.bytes == sample_forms
  })
}

test "the sample's second round gets README's report" with scenarios {
  stdout = """
    house 2/1 (line 5): refer: sex
      only women give birth: sex = male (confirmed); children born = 2 (confirmed)
    house 3/1 (line 6): ask again: work
      the rules together forbid: can read = no (confirmed); work = teaching
    6 forms: 4 consistent, 1 to revisit, 1 to refer

    """
  with_tool(() => {
    expect check(sample_rules, second_round, "--confirmed confirmed")
      == CommandResult { exit_code: 1, stdout }
  })
}

test "consistent forms are only counted" with scenarios {
  with_tool(() => {
    expect check(child_rules, "id,age,married\na,14,yes\nb,9,\nc,,\n")
      == CommandResult { stdout: "3 forms: 3 consistent, 0 to revisit\n" }
    expect check(child_rules, "id,age,married\n")
      == CommandResult { stdout: "0 forms: 0 consistent, 0 to revisit\n" }
  })
}

test "--max flags the forms that need more questions than that" with scenarios {
  forms = "id,age,married\na,200,maybe\nb,200,no\n"
  stdout = """
    a (line 2): needs more than 1 question asked again
    b (line 3): ask again: age
      not one of the listed answers: age = 200
    2 forms: 0 consistent, 2 to revisit

    """
  with_tool(() => {
    expect check(child_rules, forms, "--max 1") == CommandResult { exit_code: 1, stdout }
    expect check(child_rules, forms, "--max -1").exit_code == 2
  })
}
