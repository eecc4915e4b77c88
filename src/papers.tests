const with_loan = Sale { home: "Alder", seller: 0, buyer: 1, price: 100, loan: 80 }

fn complete_papers(approved: Amount) -> Papers {
  var papers = Papers {}
  figures = Figures { buyer_fees: 1.01, seller_fees: 2.02, payoff: 50 }
  for terms in [Terms.buyer_signature, :seller_signature, :approval(approved), :figures(figures)] {
    papers.add(Confirmation { terms, expires: 600 })
  }

  papers
}

test "a confirmation is good in the minute that it expires, and not after" {
  expect complete_papers(80).last_until(with_loan, 600)
  expect not complete_papers(80).last_until(with_loan, 601)
}

test "every kind is needed, except an approval for a cash buyer" {
  kind = each(Kind.all)
  var papers = complete_papers(80)
  papers.record_refusal(Refusal { kind, reason: "no" })
  expect not papers.last_until(with_loan, 0)
  expect papers.last_until(Sale { ..with_loan, loan: 0 }, 0) == (kind == :approval)
}

test "the statement uses the approved loan, and only as much of it as is needed" {
  expect complete_papers(70).statement(with_loan)
    == Statement { from_loan: 70, from_cash: 31.01, proceeds: 47.98 }
  expect complete_papers(200).statement(Sale { ..with_loan, loan: 200 })
    == Statement { from_loan: 101.01, from_cash: 0, proceeds: 47.98 }
}

test "an approval for more than was applied for counts as one for just that" {
  papers = complete_papers(each(80, 80.01, 200))
  expect papers.statement(with_loan)
    == Statement { from_loan: 80, from_cash: 21.01, proceeds: 47.98 }
  expect papers.statement(with_loan) == papers.estimate(with_loan)
  expect not papers.is_revised_by(with_loan, :approval(90))
  expect papers.is_revised_by(with_loan, :approval(79.99))
}

test "before any office answers, there's only an estimate" {
  expect Papers {}.statement(with_loan) is none
  expect Papers {}.estimate(with_loan) == Statement { from_loan: 80, from_cash: 20, proceeds: 100 }
}
