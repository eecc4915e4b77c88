// The confirmations that a sale needs, and the money that follows from them.
import ./day { Amount, Minute, Money, Sale }

pub table Kind     | title: Str {
  buyer_signature  | "the buyer's signature"
  seller_signature | "the seller's signature"
  approval         | "the lender's approval"
  figures          | "the statement of final figures"
}

pub data Figures { buyer_fees: Amount = 0, seller_fees: Amount = 0, payoff: Amount = 0 }

pub type Terms = buyer_signature | seller_signature | approval(loan: Amount) | figures(Figures)

// An office's word, which is good up to and including the minute that it expires.
pub data Confirmation { terms: Terms, expires: Minute }

// An office's no. It's final, and stops the whole sale.
pub data Refusal { kind: Kind, reason: Text }

// A sale's latest confirmation of each kind, and any refusals.
pub data Papers {
  buyer_signature: Minute? = none,
  seller_signature: Minute? = none,
  approval: Expiring<Amount>? = none,
  figures: Expiring<Figures>? = none,
  refusals: List<Refusal> = [],
}

pub data Expiring<T> { value: T, expires: Minute }

// Where a sale's money comes from, and what's left for the seller.
pub data Statement {
  from_loan: Money,
  from_cash: Money,
  proceeds: Money,  // negative if the seller owes more than the price brings in
}

pub fn is_needed(kind: Kind, sale: Sale) -> Bool { kind != :approval or sale.loan > 0 }

pub fn needed_by(sale: Sale) -> List<Kind> { Kind.all.filter(kind => is_needed(kind, sale)) }

// An approval for more than was applied for counts as one for just that.
fn usable_loan(sale: Sale, approved: Amount) -> Amount { min(approved, sale.loan) }

// What the papers hold of one kind, as its office gave it.
pub spec fn held(papers: Papers, kind: Kind) -> Confirmation? {
  match kind {
    :buyer_signature => Confirmation {
      terms: :buyer_signature,
      expires: try papers.buyer_signature,
    }
    :seller_signature => Confirmation {
      terms: :seller_signature,
      expires: try papers.seller_signature,
    }
    :approval => {
      approval = try papers.approval
      Confirmation { terms: :approval(approval.value), expires: approval.expires }
    }
    :figures => {
      figures = try papers.figures
      Confirmation { terms: :figures(figures.value), expires: figures.expires }
    }
  }
}

pub spec fn kind_of(terms: Terms) -> Kind {
  match terms {
    :buyer_signature => :buyer_signature
    :seller_signature => :seller_signature
    :approval(_) => :approval
    :figures(_) => :figures
  }
}

pub fn Papers.add(edit self, confirmation: Confirmation) {
  // It replaces the one of its own kind, even one that would have lasted longer, and no other.
  claim every kind: Kind {
    held(self, kind)
      == if kind == kind_of(confirmation.terms) { confirmation } else { held(old self, kind) }
  }

  claim @refusals == old @refusals

  expires = confirmation.expires
  match confirmation.terms {
    :buyer_signature => @buyer_signature = expires
    :seller_signature => @seller_signature = expires
    :approval(value) => @approval = Expiring { value, expires }
    :figures(value) => @figures = Expiring { value, expires }
  }
}

// Whether these terms change an amount that was confirmed before.
pub fn Papers.is_revised_by(self, sale: Sale, terms: Terms) -> Bool {
  match terms {
    :buyer_signature | :seller_signature => false
    :approval(loan) =>
      @approval is some(held) and usable_loan(sale, held.value) != usable_loan(sale, loan)
    :figures(figures) => @figures is some(held) and held.value != figures
  }
}

pub fn Papers.is_refused(self) -> Bool { not @refusals.is_empty() }

// Marks the sale as refused, and withdraws any confirmation that the office gave before.
pub fn Papers.record_refusal(edit self, refusal: Refusal) {
  claim @expiry(refusal.kind) is none and @is_refused()
  claim every other: Kind {
    held(self, other) == if other == refusal.kind { none } else { held(old self, other) }
  }

  @refusals.push(refusal)
  match refusal.kind {
    :buyer_signature => @buyer_signature = none
    :seller_signature => @seller_signature = none
    :approval => @approval = none
    :figures => @figures = none
  }
}

pub fn Papers.expiry(self, kind: Kind) -> Minute? {
  match kind {
    :buyer_signature => @buyer_signature
    :seller_signature => @seller_signature
    :approval => @approval?.expires
    :figures => @figures?.expires
  }
}

pub fn Papers.last_until(self, sale: Sale, minute: Minute) -> Bool {
  claim result
    == (@buyer_signature is some(buyer)
      and minute <= buyer
      and @seller_signature is some(seller)
      and minute <= seller
      and @figures is some(figures)
      and minute <= figures.expires
      and (sale.loan == 0 or (@approval is some(approval) and minute <= approval.expires)))

  Kind.all.all(kind => {
    not is_needed(kind, sale) or (@expiry(kind) is some(expires) and minute <= expires)
  })
}

// Returns none until the offices have given every amount.
pub fn Papers.statement(self, sale: Sale) -> Statement? {
  claim (result is none) == (@figures is none or (sale.loan > 0 and @approval is none))

  // The buyer pays the price and the fees exactly, and borrows no more than was approved.
  claim if result is some(money) and @figures is some(figures) {
    money.from_loan + money.from_cash == sale.price + figures.value.buyer_fees
      and money.from_cash >= 0
      and 0 <= money.from_loan <= if sale.loan > 0 { @approval?.value else 0 } else { 0 }
      and money.proceeds + figures.value.payoff + figures.value.seller_fees == sale.price
  }

  // The buyer's cash is used only once the whole loan has been.
  claim if result is some(money) and sale.loan > 0 and @approval is some(approval) {
    money.from_cash == 0 or money.from_loan == min(approval.value, sale.loan)
  }

  loan: Amount = if is_needed(:approval, sale) { (try @approval).value } else { 0 }
  work_out(sale, loan, (try @figures).value)
}

// The best guess so far, which is good for planning or setting cash aside, but never for paying.
pub fn Papers.estimate(self, sale: Sale) -> Statement {
  work_out(sale, @approval?.value else sale.loan, @figures?.value else Figures {})
}

fn work_out(sale: Sale, approved: Amount, figures: Figures) -> Statement {
  cost: Money = sale.price + figures.buyer_fees
  loan = usable_loan(sale, approved)
  from_loan: Money = if loan < cost { loan } else { cost }
  Statement {
    from_loan,
    from_cash: cost - from_loan,
    proceeds: sale.price - figures.payoff - figures.seller_fees,
  }
}
