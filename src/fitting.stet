// Fills in the blanks of a lookup table or a sum, which leave thousands of rules live.
//
// The search tests such rules one at a time, but the sieve's rows test an answer against a whole
// window of them. So each cluster of linked blanks is first tried here, by plain backtracking. It
// either gets answers that keep all of its rules, as a harmless blank does, or is left to the
// search.
part of draft

// With no more rules than this, the search is quick enough.
const few_rules = 256

// A cluster is given up after about as much effort as the search would take to get started.
const effort_per_rule = 200

// Fills in what it can of the blanks that seem to be in a table or a sum.
pub inline fn Draft.fit_tables(edit self, sieve: Sieve, packed: Packed, edit effort: Effort) {
  proved require sieve.is_sound() and identical(sieve.coded, packed.coded)
  claim adds_to(@codes, old @codes)
  claim if succeeds and (old self).is_sound(sieve) { @is_sound(sieve) }

  if @doubts.rules.size <= few_rules { return }
  busy = @doubts.open.filter(question => packed.rules_about[question].size > few_rules)
  if not busy.is_empty() { @fit_clusters(sieve, packed, busy, edit effort) }
}

// Tries the clusters that have any of the `busy` blanks.
fn Draft.fit_clusters(edit self, sieve: Sieve, packed: Packed, busy: [Size], edit effort: Effort) {
  proved require sieve.is_sound() and identical(sieve.coded, packed.coded)
  claim adds_to(@codes, old @codes)
  claim if succeeds and (old self).is_sound(sieve) { @is_sound(sieve) }

  var left = copy @doubts.open
  for first in busy {
    at = left.find(first) else continue
    cluster = take_cluster(sieve, @codes, at, edit left, edit effort)
    var trial = copy @codes, own_effort = Effort.of(effort_per_rule * @doubts.rules.size)
    is_fitted = fit(sieve, cluster, edit trial, edit own_effort) catch _ { false }
    effort.spend(@codes.size / 4 + own_effort.spent)
    if not is_fitted { continue }

    for question in cluster {
      invariant if (old self).is_sound(sieve) { sieve.accepts(@codes, @used) }

      if @codes[question] != no_answer or trial[question] > packed.groups[question].size {
        panic("only blanks are filled, and with their own answers")
      }

      @codes[question] = trial[question]
      @used = max(@used, question + 1)
    }
  }

  sieve.find_doubts(@codes, @used, edit @doubts, edit effort)
}

// Removes the blank at `first`, and all those that live rules link to it.
fn take_cluster(
  sieve: Sieve,
  codes: [Code],
  first: Size,
  edit blanks: List<Size>,
  edit effort: Effort,
) -> List<Size> {
  var cluster: List<Size> = [blanks.remove(first)], done = 0
  while done < cluster.size {
    for linked in sieve.linked_blanks(cluster[done], codes, edit effort) {
      effort.count(blanks.size / 4)
      if blanks.find(linked) is some(at) { cluster.push(blanks.remove(at)) }
    }

    done += 1
  }

  cluster
}

// Answers the cluster's blanks, or leaves them blank and returns false. It starts with the one that
// the most rules hinge on, or else the one with the most answers, since a town decides its state.
fn fit(sieve: Sieve, cluster: [Size], edit codes: [Code], edit effort: Effort) -> Bool {
  effort.spend(50 + cluster.size)
  blanks = cluster
    .filter(question => codes[question] == no_answer)
    .map(question => sieve.blank_at(question, codes, edit effort))
  blank = blanks.max_by(each => (each.hinge_count, each.group_count)) else return true
  while sieve.next_fit(blank, codes[blank.question], edit effort) is some(code) {
    codes[blank.question] = code
    if fit(sieve, cluster, edit codes, edit effort) { return true }
  }

  codes[blank.question] = no_answer
  false
}
