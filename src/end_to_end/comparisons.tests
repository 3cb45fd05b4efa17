// Compares the command with the plain version, byte for byte, and then with the model.
import random
import server/scenarios
import ../main {
  check, child_rules, refusal, sample_forms, sample_rules, slow_pieces, small_pieces, tiny_pieces,
  with_tool, with_tool_at,
}
import ../model
import ../plain/command as plain
import ../plain/report { Totals }
import ../sample_files
import ../sample_sheets { Sheet, names_of }
import ../samples

test "the sample's report is the plain version's" with scenarios {
  expected = plain.run(sample_rules.utf8_lossy(), sample_forms, none)
  with_tool(() => { expect check(sample_rules, sample_forms) == expected })
}

fn expect_plain_report(seed: u64, max_rows: Int, has_confirmed: Bool = false) {
  var rng = random.new(seed)
  files = sample_files.random_files(edit rng, max_rows, has_confirmed)
  max = if rng.chance(0.3) { Size.of(rng.below(4)) } else { none }
  column: Text? = if has_confirmed { "seen" } else { none }
  var options = ""
  if column is some(name) { options.add(" --confirmed {name}") }
  if max is some(limit) { options.add(" --max {limit}") }
  expect check(files.rules, files.forms, options)
    == plain.run(files.rules, files.forms, max, column)
}

test "any files get the plain version's report" (seed: u64) with scenarios {
  with_tool(() => expect_plain_report(seed, max_rows: 12))
}

test "files that are read a piece at a time get the plain version's report" (seed: u64)
    with scenarios {
  with_tool_at(small_pieces, () => expect_plain_report(seed, max_rows: 50))
}

test "files with slow pieces get the plain version's report" (seed: u64) with scenarios {
  with_tool_at(slow_pieces, () => expect_plain_report(seed, max_rows: 50))
}

test "any files with confirmed questions get the plain version's report" (seed: u64)
    with scenarios {
  with_tool_at(slow_pieces, () => expect_plain_report(seed, max_rows: 20, has_confirmed: true))
}

test "any jumble of quotes and line breaks is read as the plain version reads it" (seed: u64)
    with scenarios {
  var rng = random.new(seed)
  var forms = ["id,age,married\n", "\"id\";age;married", ""][rng.below(3)] + ""
  bits = [
    ",",
    ",",
    "\"",
    "\"\"",
    "\n",
    "\n",
    "\r\n",
    "\r",
    ";",
    "9",
    "yes",
    "a,9,yes\n",
    "\u{feff}",
  ]
  for _ in 0..rng.below(30) { forms.add(bits[rng.below(bits.size)]) }
  with_tool_at(tiny_pieces, () => {
    expect check(child_rules, forms) == plain.run(child_rules, forms, none)
  })
}

// Returns what's printed after the headings of a form that's mended in this way.
fn verdicts_for(mending: model.Mending, limit: Int) -> List<Text> {
  if mending.asked.size > limit {
    return ["needs more than {limit.with_noun("question")} asked again"]
  }

  var verdicts = List<Text>()
  if mending.asked.size > 0 { verdicts.push("ask again: {names_of(mending.asked)}") }
  if mending.referred.size > 0 { verdicts.push("refer: {names_of(mending.referred)}") }
  verdicts
}

// `best` has the model's best mendings for each of a sheet's forms. Returns the totals that the
// report should then have.
fn expect_best_verdicts(report: Str, best: [List<model.Mending>], limit: Int) -> Totals {
  var totals = Totals {}
  for at, mendings in best {
    printed = report.lines().filter_map(line => line.strip_prefix("f{at} (line {at + 2}): "))
    expect mendings.any(mending => verdicts_for(mending, limit) == printed.map(line => "{line}"))
    match (mendings[0].asked.size, mendings[0].referred.size) {
      (0, 0) => totals.consistent += 1
      (0, _) => totals.to_refer += 1
      else => totals.to_revisit += 1
    }
  }

  totals
}

// The plain version shares this program's way of reading rules and wording a report, and no proof
// covers those. The model shares neither.
test "the printed questions are one of the model's smallest sets" (seed: u64) with scenarios {
  var rng = random.new(seed)
  sample = samples.random_sample(edit rng, max_questions: 5)
  consistent = model.consistent_forms(sample.small)
  forms = List.filled_by(12, _ => sample.random_form(edit rng))
  sheet = Sheet.new(sample, forms)
  limit = rng.below(6)
  with_tool_at(small_pieces, () => {
    result = check(sheet.rules, "{sheet.forms()}\n", "--max {limit}")
    if consistent.is_empty() {
      expect result == refusal("rules: no form could keep all the rules")
      return
    }

    best = forms.map(form => model.best_mendings(consistent, sample.narrowed(form), []))
    to_revisit = expect_best_verdicts(result.stdout, best, limit).to_revisit
    expect result.stdout.ends_with(
      "12 forms: {12 - to_revisit} consistent, {to_revisit} to revisit\n"
    )
    expect result.exit_code == if to_revisit > 0 { 1 } else { 0 }
  })
}

test "what's asked and referred is one of the model's best sets" (seed: u64) with scenarios {
  var rng = random.new(seed)
  sample = samples.random_sample(edit rng, max_questions: 6)
  consistent = model.consistent_forms(sample.small)
  if consistent.is_empty() { return }

  forms = List.filled_by(12, _ => sample.random_form(edit rng))
  confirmed = forms.map(form => samples.random_confirmed(edit rng, form.size))
  sheet = Sheet.new(sample, forms).with_column("seen", confirmed.map(each => names_of(each)))
  best = List.filled_by(forms.size, at => {
    model.best_mendings(consistent, sample.narrowed(forms[at]), confirmed[at])
  })

  limit = rng.below(6)
  with_tool_at(small_pieces, () => {
    result = check(sheet.rules, "{sheet.forms()}\n", "--confirmed seen --max {limit}")
    totals = expect_best_verdicts(result.stdout, best, limit)
    expect result.stdout.ends_with("{totals.summary()}\n")
    expect result.exit_code == totals.exit_code()
  })
}
