// Runs whole days through the command. Each case is a day, cases/NAME.json, and the report that it
// has to print, cases/NAME.txt.
import server/scenarios { CommandResult, run_command }
import ./main { with_tool }

const case_files = embed "cases/"

fn case_file(name: Str) -> Text {
  (_, contents) = case_files.first_where(file => file.0 == name) else panic("there's no such case")
  contents.utf8_lossy()
}

fn expect_case(name: Str, exit_code: u8) {
  with_tool(() => {
    expect run_command("-", input: case_file("{name}.json"))
      == CommandResult { exit_code, stdout: case_file("{name}.txt") }
  })
}

// Groups

test "two slow, short-lived statements of figures are renewed until they meet" with scenarios {
  expect_case("short_lived_figures", exit_code: 0)
}

test "a ring of buyers who all have the cash closes at once" with scenarios {
  expect_case("ring_with_cash", exit_code: 0)
}

// Late answers

test "an approval that comes after patience has run out still counts" with scenarios {
  expect_case("late_approval", exit_code: 0)
}

test "a refusal that comes after patience has run out still counts" with scenarios {
  expect_case("late_refusal", exit_code: 1)
}

test "a late 'not yet' isn't logged, and doesn't hide a later request's yes" with scenarios {
  expect_case("late_not_yet", exit_code: 0)
}

test "an older request's figures don't replace a newer one's" with scenarios {
  expect_case("older_figures", exit_code: 0)
}

test "of two answers in one minute, the later request's counts" with scenarios {
  expect_case("two_answers_at_once", exit_code: 0)
}

// Loans

test "a buyer borrows no more than it applied for, even if it's then short" with scenarios {
  expect_case("larger_approval", exit_code: 1)
}

test "a larger approval doesn't free a buyer from needing its proceeds" with scenarios {
  expect_case("larger_approval_needs_proceeds", exit_code: 0)
}

// A seller's debt

test "a seller's debt is set aside before its buyer's lender has answered" with scenarios {
  expect_case("debt_before_approval", exit_code: 1)
}

test "a shortfall that a seller's debt leaves is called for before the lender answers"
    with scenarios {
  expect_case("debt_top_up", exit_code: 0)
}

test "a lender's refusal frees the cash that was set aside for the seller's debt" with scenarios {
  expect_case("debt_freed_by_refusal", exit_code: 1)
}

test "what a buyer lacks to start a circle includes the cash that's set aside for its debt"
    with scenarios {
  expect_case("debt_in_circle", exit_code: 1)
}

test "a debt that shows after its sale is instructed holds the purchase until the outcome"
    with scenarios {
  expect_case("debt_after_instruction", exit_code: 0)
}

// Top-ups

test "a buyer calls once its own sale's amounts are confirmed, and the chain closes"
    with scenarios {
  expect_case("top_up_after_own_sale", exit_code: 0)
}

test "a reserve that's a cent too small isn't called, and a seller's lost call is made again"
    with scenarios {
  expect_case("small_reserve_lost_call", exit_code: 1)
}

test "a household that's still short after a top-up calls for the rest" with scenarios {
  expect_case("second_top_up", exit_code: 0)
}

test "what's left of a top-up goes back" with scenarios {
  expect_case("top_up_left_over", exit_code: 0)
}

test "a top-up for a sale that's then refused goes back, and no more is called for" with scenarios {
  expect_case("top_up_then_refusal", exit_code: 1)
}

test "a bank is heard for an hour after the cutoff, and then its money may still arrive"
    with scenarios {
  expect_case("bank_after_cutoff", exit_code: 1)
}

test "a household that's short on its sale and its purchase makes one call for both"
    with scenarios {
  expect_case("short_twice", exit_code: 0)
}

test "a circle is started by the buyer that lacks least, of those that can call" with scenarios {
  expect_case("circle_starter", exit_code: 0)
}

test "a circle whose starter's bank never answers is postponed, and the call is named"
    with scenarios {
  expect_case("circle_with_silent_bank", exit_code: 1)
}

// Payouts

test "a seller is paid its proceeds and its cash, and a buyer with no sale is paid nothing"
    with scenarios {
  expect_case("payout_of_proceeds", exit_code: 0)
}

test "a seller that bought first is paid what's left of its cash, and its proceeds" with scenarios {
  expect_case("payout_after_buying", exit_code: 0)
}

test "payouts come between the banks' answers and what the desk sends, by household"
    with scenarios {
  expect_case("payout_order", exit_code: 0)
}

test "a sale that closes after the cutoff is paid out, and an unresolved one isn't" with scenarios {
  expect_case("payout_after_cutoff", exit_code: 4)
}

test "a cent is paid out, but not nothing, and not the cash of a seller whose sale was rejected"
    with scenarios {
  expect_case("payout_of_a_cent", exit_code: 1)
}

test "a top-up that's to go back isn't paid out" with scenarios {
  expect_case("payout_without_top_up", exit_code: 0)
}

test "what was kept back for a purchase is paid out once that's rejected" with scenarios {
  expect_case("payout_after_rejection", exit_code: 1)
}

// Causes

test "a refused renewal is traced to the lost instruction that made it necessary" with scenarios {
  expect_case("lost_instruction_refusal", exit_code: 1)
}

test "a renewal that comes back too late is traced to the lost instruction" with scenarios {
  expect_case("lost_instruction_slow_renewal", exit_code: 1)
}

test "a shortfall in renewed figures is traced to the lost instruction, for the whole chain"
    with scenarios {
  expect_case("lost_instruction_shortfall", exit_code: 1)
}

test "a cause says that a top-up was on its way, but not one that was refused" with scenarios {
  expect_case("cause_awaits_top_up", exit_code: 1)
}

test "a chain that only a late top-up stopped isn't blamed on its length" with scenarios {
  expect_case("late_top_up_not_length", exit_code: 1)
}

test "a chain that's too long with no waits is blamed on its length" with scenarios {
  expect_case("too_long", exit_code: 1)
}

test "a refused renewal is traced to the late signature that made it necessary" with scenarios {
  expect_case("late_signature_refusal", exit_code: 1)
}
