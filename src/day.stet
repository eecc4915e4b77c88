// What the brokerage knows when the day opens: who sells what to whom, and the hours.

pub type Money = Decimal(2)

// The upper bound only keeps sums far from overflowing.
pub type Amount = Money where 0 <= it <= 1_000_000_000_000

// A time, in minutes since midnight.
pub type Minute = Int

// A length of time. The upper bound is ten years.
pub type Minutes = Int where 1 <= it <= 5_256_000

// Positions in a Day's lists.
pub type SaleId = Size
pub type HouseholdId = Size

pub data Household {
  name: Text,
  cash: Amount,           // cleared money that the brokerage already holds
  agrees_to_gap: Bool,    // it may sell before its own purchase is ready
  reserve: Amount = 0,    // the most that it will send during the day
  pay_out: Bool = false,  // it wants its balance as soon as its home is sold
  sale: SaleId? = none,
  purchase: SaleId? = none,
}

pub data Sale {
  home: Text,
  seller: HouseholdId,
  buyer: HouseholdId,
  price: Amount,
  loan: Amount,  // what the buyer applied for, which isn't funds until a lender approves it
}

pub data Day {
  opens: Minute,
  cutoff: Minute,         // every closing has to be due by then
  closing_time: Minutes,  // a closing with no answer after this long is uncertain
  patience: Minutes,      // how long to wait for any other answer
  households: List<Household>,
  sales: List<Sale>,
}
  where every id in 0..sales.size {
    sales[id].seller != sales[id].buyer
      and sales[id].seller < households.size
      and sales[id].buyer < households.size
      and households[sales[id].seller].sale == id
      and households[sales[id].buyer].purchase == id
  },
    every household in households {
      (household.sale else -1) < sales.size and (household.purchase else -1) < sales.size
    }

pub fn Day.buyer(self, sale: SaleId) -> read Household { @households[@sales[sale].buyer] }

pub fn Day.seller(self, sale: SaleId) -> read Household { @households[@sales[sale].seller] }

pub fn clock_text(minute: Minute) -> Text {
  "{(minute / 60).zero_pad(2)}:{(minute % 60).zero_pad(2)}"
}

pub fn dollars(money: Money) -> Text {
  "{if money < 0 { "-" } else { "" }}${money.abs().text().with_commas()}"
}

test clock_text {
  0    => "00:00"
  545  => "09:05"
  1439 => "23:59"
}

test dollars {
  0         => "$0.00"
  1234567.8 => "$1,234,567.80"
  -0.01     => "-$0.01"
}
