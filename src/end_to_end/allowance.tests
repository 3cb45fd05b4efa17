// Forms that use up their allowance of work, and --patient.
import random
import server/scenarios { CommandResult }
import ../main { check, refusal, small_allowance, with_tool_at }
import ../plain/command as plain
import ../plain/report { Totals }
import ../sample_sheets { Sheet, names_of }
import ../samples

const given_up = "not checked: it takes too long, so try it with --patient"

// Returns what's printed about the form with this name, after its line number.
fn result_for(name: Str, report: Str) -> List<Text> {
  lines = report.lines()
  start = lines.find_where(line => line.starts_with("{name} (line ")) else return []
  var found: List<Text> = [lines[start].cut_text("): ").1 else panic("a heading ends so")]
  for line in lines[start + 1..] {
    if line.starts_with("{name} (line ") {
      found.push(line.cut_text("): ").1 else panic("a heading ends so"))
    } else if line.starts_with("  ") {
      found.push(line)
    } else {
      break
    }
  }

  found
}

test "a form is given up or gets its patient result, just as if it were alone" (seed: u64)
    with scenarios {
  var rng = random.new(seed)
  sample = samples.random_sample(edit rng, max_questions: 12)
  forms = List.filled_by(8, _ => sample.random_form(edit rng))
  sheet = Sheet.new(sample, forms).with_column("note", List<Text>.filled(forms.size, "x"))
  limit = Size(rng.below(8))
  with_tool_at(small_allowance, () => {
    patient = check(sheet.rules, sheet.forms(), "--patient --max {limit}")
    expect patient == plain.run(sheet.rules, sheet.forms(), limit)
    if patient == refusal("rules: no form could keep all the rules") { return }

    together = check(sheet.rules, sheet.forms(), "--max {limit}")
    var totals = Totals {}
    for at in 0..forms.size {
      found = result_for("f{at}", together.stdout)
      alone = check(sheet.rules, sheet.form_alone(at), "--max {limit}")
      expect found == result_for("f{at}", alone.stdout)
      if found == [given_up] {
        totals.not_checked += 1
      } else {
        expect found == result_for("f{at}", patient.stdout)
        if found.is_empty() { totals.consistent += 1 } else { totals.to_revisit += 1 }
      }
    }

    expect together.stdout.ends_with("{totals.summary()}\n")
    expect together.exit_code == totals.exit_code()
  })
}

test "confirmations are within a form's allowance, and have no say in another's result" (seed: u64)
    with scenarios {
  var rng = random.new(seed)
  sample = samples.random_sample(edit rng, max_questions: 12)
  forms = List.filled_by(8, _ => sample.random_form(edit rng))
  lists = List.filled_by(forms.size, at => {
    if at % 2 == 0 { names_of(samples.random_confirmed(edit rng, forms[at].size)) } else { "" }
  })

  sheet = Sheet.new(sample, forms).with_column("seen", lists)
  with_tool_at(small_allowance, () => {
    patient = check(sheet.rules, sheet.forms(), "--confirmed seen --patient")
    expect patient == plain.run(sheet.rules, sheet.forms(), none, "seen")

    together = check(sheet.rules, sheet.forms(), "--confirmed seen")
    for at, list in lists {
      found = result_for("f{at}", together.stdout)
      options = if list.is_empty() { "" } else { "--confirmed seen" }
      expect found == result_for("f{at}", check(sheet.rules, sheet.form_alone(at), options).stdout)
      expect found == [given_up] or found == result_for("f{at}", patient.stdout)
    }
  })
}

// The last row has no line break, so it's read in the other way.
test "a form costs the same in the last row, even with a note after its blanks" with scenarios {
  names = List.filled_by(small_allowance.allowance, at => "q{at}")
  rules_text = names.map(name => "question {name}: no, yes\nforbid it: {name} = yes").join("\n")
  row = "a,yes{",".repeat(names.size)}a note"
  slow_row = "b,{"yes,".repeat(20)}{"no,".repeat(names.size - 20)}"
  forms = "id,{names.join(",")},note\n{row}\n{slow_row}\n{row}"
  stdout = """
    a (line 2): ask again: q0
      it: q0 = yes
    b (line 3): {given_up}
    a (line 4): ask again: q0
      it: q0 = yes
    3 forms: 0 consistent, 2 to revisit, 1 not checked

    """
  with_tool_at(small_allowance, () => {
    expect check(rules_text, forms) == CommandResult { exit_code: 2, stdout }
  })
}
