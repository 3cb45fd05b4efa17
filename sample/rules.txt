# One person's part of a household form.
question age: 0..120
question sex: female, male
question relation to head: head, spouse, child, parent, other
question marital status: single, married, separated, widowed
question children born: 0..20
question can read: yes, no
question schooling: none, primary, secondary, university
question work: none, fishing, farming, teaching, other

forbid a child has never married: age = 0..13; marital status != single
forbid a child doesn't head a household: age = 0..11; relation to head = head
forbid a spouse is married: relation to head = spouse; marital status != married
forbid the head's parent is an adult: relation to head = parent; age = 0..23
forbid only women give birth: sex = male; children born != 0
forbid a young child hasn't given birth: age = 0..9; children born != 0
forbid an infant hasn't been to school: age = 0..3; schooling != none
forbid secondary school starts at 13: age = 0..12; schooling = secondary
forbid university starts at 16: age = 0..15; schooling = university
forbid later schooling takes reading: can read = no; schooling = secondary, university
forbid work is only recorded from 10: age = 0..9; work != none
forbid a teacher has been to secondary school: work = teaching; schooling = none, primary
