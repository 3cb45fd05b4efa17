// What the census asks, and which combinations of answers it rules out.
//
// Questions, answers and rules are referred to by their positions in these lists.

pub data Questionnaire { questions: List<Question>, rules: List<Rule> }

// Questions that offer the same answers may share them.
pub data Question { name: Text, answers: Frozen<List<Text>> }

// A combination of answers that can't happen. A form breaks the rule if it meets every condition.
// No two of the conditions are about the same question.
pub data Rule { name: Text, conditions: List<Condition> }

// `is_met_by` has an item for each of the question's answers.
pub data Condition { question: Size, is_met_by: List<Bool> }

// Every question offers an answer, and every condition is about one of the questions' answers.
pub fn Questionnaire.is_well_formed(self) -> Bool {
  (@questions.all(question => question.answers.size > 0)) and @rules.all(rule => {
    rule.conditions.all(condition => {
      condition.question < @questions.size
        and condition.is_met_by.size == @questions[condition.question].answers.size
    })
  })
}
