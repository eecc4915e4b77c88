const renewal: ConfirmationId = (0, :figures)

// Sale 1's closing and sale 2's signature are delays, and sale 3's signature is an ordinary wait.
fn uncertain(as_of: Minute) -> Origin { Origin { sale: 1, trouble: :uncertain, as_of } }

const late = Origin { sale: 2, trouble: :missing(:buyer_signature), as_of: 600 }
const ordinary = Origin { sale: 3, trouble: :missing(:buyer_signature), as_of: 600 }

// Whether the closing, as of minute 700, takes the blame from what had it before.
fn closing_takes_over(earlier: Origin?, grounds: Grounds) -> Bool {
  var histories = Histories.new()
  histories.note_late((2, :buyer_signature))
  if earlier is some(origin) { histories.suspect(renewal, origin, :direct) }
  histories.suspect(renewal, uncertain(700), grounds)
  histories.all[renewal].blamed == uncertain(700)
}

test "the first suspect is blamed on any grounds" {
  expect closing_takes_over(none, each(Grounds.all))
}

test "an ordinary wait loses the blame to anything but a last resort" {
  expect Grounds.all.filter(grounds => closing_takes_over(ordinary, grounds))
    == [:direct, :lingering, :hindsight]
}

test "a delay doesn't lose the blame to one that's seen only in hindsight" {
  expect Grounds.all.filter(grounds => closing_takes_over(late, grounds)) == [:direct, :lingering]
}

test "only a request that a delay led to directly moves that delay's time" {
  expect Grounds.all.filter(grounds => closing_takes_over(uncertain(600), grounds)) == [:direct]
}
