// The brokerage's decisions. Each minute, the desk takes in the offices' answers and says what to
// send next. It does no waiting of its own.
import ./day { Day, HouseholdId, Minute, Money, SaleId }
import ./ledger { Instruction, Ledger, Outcome, Stage }
import ./offices { Reply }
import ./papers { Kind, Refusal }
import ./payouts
import ./plan { Group, Plan }
import ./renewals
import ./requests { Requests, retry_pause }
import ./reserves { BankAnswer, Call, Reserve }
import ./rounds
import ./top_ups
import ./tracer { Tracer }
import ./troubles { Review, Trouble }

// How long after the cutoff the desk goes on asking about an uncertain closing, and hearing from
// banks.
const overtime = 60

pub type Errand =
  | confirm(SaleId, Kind, sent: Minute, deadline: Minute)
  | close(Instruction)
  | inquire(Instruction)
  | call(Call, deadline: Minute)

pub type News =
  | reply(SaleId, Kind, sent: Minute, Reply)
  | outcome(SaleId, Outcome?)
  | bank(HouseholdId, BankAnswer?)

pub type Event =
  | heard(SaleId, Kind, Reply)
  | renewing(SaleId, Kind, expires: Minute)
  | started(List<SaleId>)
  | instructed(Instruction)
  | uncertain(SaleId)
  | settled(SaleId, Outcome)
  | calling(Call)
  | bank_answered(Call, BankAnswer)
  | paid_out(HouseholdId, Money)

pub data Entry { at: Minute, event: Event }

pub type Desk {
  pub readonly books: Ledger,
  pub readonly log: List<Entry> = [],
  pub readonly tracer: Tracer,
  requests: Requests,
  started: Set<SaleId> = Set(),  // sales whose group has had its first instruction
  queued: Set<SaleId> = Set(),  // purchases that a top-up mustn't move ahead in their group
  inquiries: Map<SaleId, Minute?> = Map(),  // when next to ask about each uncertain closing
}

pub fn Desk.new(take day: Day) -> Desk {
  Desk {
    tracer: Tracer.new(day.sales.size),
    requests: Requests.new(day.sales.size),
    books: Ledger.new(day),
  }
}

pub fn Desk.has_more_to_do(self, now: Minute) -> Bool {
  (now < @books.day.cutoff
      and (@books.stages.any(stage => stage is :open) or @requests.has_overdue()))
    or (now < @books.day.cutoff + overtime and not @inquiries.is_empty())
}

pub fn Desk.troubles_at_cutoff(self) -> List<List<Trouble>> {
  cutoff = @books.day.cutoff
  Review.new(@books, @requests, Plan.new(@books, cutoff), cutoff).troubles
}

// How many of the errands instruct this sale.
spec fn closings(errands: [Errand], sale: Int) -> Int {
  errands.count(errand => errand is :close(given) and given.sale == sale)
}

// Whether each sale has either no instruction and no change, or the one that took it from open.
spec fn are_sent_once(errands: [Errand], before: [Stage], after: [Stage]) -> Bool {
  before.size == after.size and every sale in 0..after.size {
    if before[sale] == after[sale] {
      closings(errands, sale) == 0
    } else {
      closings(errands, sale) == 1 and before[sale] is :open and after[sale] is :instructed(_)
    }
  }
}

// Whether each instruction is the one that the books were charged for.
spec fn are_booked(errands: [Errand], stages: [Stage]) -> Bool {
  every errand in errands {
    if errand is :close(given) { stages.get(given.sale) == :instructed(given) }
  }
}

// How many of the errands call this household's bank.
spec fn calls(errands: [Errand], household: Int) -> Int {
  errands.count(errand => errand is :call(call, _) and call.household == household)
}

// Whether each call is the one that the books hold against its household's reserve.
spec fn are_reserved(errands: [Errand], reserves: [Reserve]) -> Bool {
  every errand in errands {
    if errand is :call(call, _) { reserves.get(call.household)?.standing == :out(call) }
  }
}

// Whether the news leaves the household free to call again.
spec fn frees(news: [News], household: HouseholdId) -> Bool {
  news.has(:bank(household, :arrived)) or news.has(:bank(household, :never_reached))
}

pub fn Desk.step(edit self, news: [News], now: Minute) -> List<Errand> {
  // A sale gets one instruction at most, and only if no earlier one may have taken effect.
  claim every sale in 0..@books.stages.size {
    closings(result, sale) == 0
      or (closings(result, sale) == 1
        and @books.stages[sale] is :instructed(_)
        and ((old @books).stages[sale] is :open or news.has(:outcome(sale, :never_arrived))))
  }

  claim are_booked(result, @books.stages)

  // A sale opens again, or counts as closed or rejected, only on the office's word.
  claim every sale in 0..@books.stages.size {
    if @books.stages[sale] is :open {
      (old @books).stages[sale] is :open or news.has(:outcome(sale, :never_arrived))
    }
  }

  claim every sale in 0..@books.stages.size {
    if @books.stages[sale] is :closed(_) {
      (old @books).stages[sale] is :closed(_) or news.has(:outcome(sale, :closed))
    }
  }

  claim every sale in 0..@books.stages.size {
    if @books.stages[sale] is :rejected(reason) {
      (old @books).stages[sale] is :rejected(_) or news.has(:outcome(sale, :rejected(reason)))
    }
  }

  // A bank gets one call at most, before the cutoff, and only if no earlier one may still bring
  // money.
  claim every id in 0..@books.reserves.size {
    calls(result, id) == 0
      or (calls(result, id) == 1
        and now < @books.day.cutoff
        and ((old @books).reserves[id].standing is :idle or frees(news, id)))
  }

  claim are_reserved(result, @books.reserves)

  // A call is over, or its money has arrived, only on the bank's word.
  claim every id, reserve in @books.reserves {
    if reserve.standing is :idle {
      (old @books).reserves[id].standing is :idle or frees(news, id)
    }
  }

  claim every id, reserve in @books.reserves {
    reserve.arrived == (old @books).reserves[id].arrived or news.has(:bank(id, :arrived))
  }

  // Sorting keeps the log the same, whichever of a minute's tasks finished first.
  for item in news.sorted_by(item => item.order()) {
    invariant every id, stage in @books.stages {
      if stage is :open {
        (old @books).stages[id] is :open or news.has(:outcome(id, :never_arrived))
      }
    }

    match item {
      :reply(sale, kind, sent, reply) => @record_reply(sale, kind, sent, reply, now)
      :outcome(sale, outcome) => @record_outcome(sale, outcome, now)
      :bank(household, answer) => @record_bank_answer(household, answer, now)
    }
  }

  (plan, review) = @survey(now)
  @tracer.update(@books, @requests, plan, review, now)
  @pay_out(review, now)

  spec heard = @books.stages
  var errands = @inquire(now)
  for group in plan.groups {
    invariant are_sent_once(errands, heard, @books.stages)

    outlook = review.outlook(group)
    is_in_time = group.finish() <= @books.day.cutoff
    if group.follows.is_empty() and outlook is :on_track and is_in_time {
      errands.append(@instruct(group, now))
    } else if now < @books.day.cutoff {
      errands.append(@ask(group, review, now))
    }
  }

  if now < @books.day.cutoff { errands.append(@call_banks(plan, review, now)) }
  errands
}

// Banks come after the offices. Of two replies about one confirmation, the later request's comes
// first, so that it's the one to count.
fn News.order(self) -> (Int, Size, Int, Int) {
  match self {
    :reply(sale, kind, sent, _) => (0, sale, Int(kind), -sent)
    :outcome(sale, _) => (0, sale, Kind.all.size, 0)
    :bank(household, _) => (1, household, 0, 0)
  }
}

fn Desk.note(edit self, at: Minute, take event: Event) { @log.push(Entry { at, event }) }

fn Desk.record_reply(edit self, sale: SaleId, kind: Kind, sent: Minute, reply: Reply, now: Minute) {
  if now > @books.day.cutoff { return }
  was_stalled = @requests.get(sale, kind).is_stalled
  if not @requests.receive(sale, kind, sent, reply, now) { return }

  match reply {
    :confirmed(confirmation) => {
      @tracer.note_confirmation(@books, sale, kind, confirmation)
      @books.confirm(sale, confirmation)
    }
    :refused(reason) => @books.record_refusal(sale, Refusal { kind, reason })
    :not_yet | :no_answer => {
      if was_stalled { return }  // Once in the log is enough.
      if @books.papers[sale].expiry(kind) is none { @tracer.note_late(sale, kind) }
    }
  }

  @note(now, :heard(sale, kind, reply))
}

fn Desk.record_outcome(edit self, sale: SaleId, outcome: Outcome?, now: Minute) {
  if outcome is some(known) {
    @inquiries.swap_remove(sale)
    if known is :closed { @tracer.note_closing(@books, sale, now) }
    @books.settle(sale, known)
    if known is :never_arrived { @tracer.note_lost_instruction(sale) }
    @note(now, :settled(sale, known))
  } else if @inquiries.has(sale) {
    @inquiries[sale] = now + retry_pause
  } else {
    @inquiries[sale] = now
    @note(now, :uncertain(sale))
  }
}

// With no answer, the call stays out for the rest of the day.
fn Desk.record_bank_answer(edit self, household: HouseholdId, answer: BankAnswer?, now: Minute) {
  known = answer else return
  call = @books.settle_call(household, known)
  @tracer.note_bank_answer(known)
  @note(now, :bank_answered(call, known))
}

// A purchase keeps its turn only for as long as nothing holds its group.
fn Desk.survey(edit self, now: Minute) -> (Plan, Review) {
  loop {
    plan = Plan.new(@books, now, @queued)
    review = Review.new(@books, @requests, plan, now)
    if @queued.all(sale => review.outlooks[sale] is :on_track) { return (plan, review) }
    @queued.retain(sale => review.outlooks[sale] is :on_track)
  }
}

// What the log's entry pays out to this household.
spec fn cents_paid(entry: Entry, household: Int) -> Int {
  if entry.event is :paid_out(id, amount) and id == household { amount.units } else { 0 }
}

fn Desk.pay_out(edit self, review: Review, now: Minute) {
  claim @books.stages == (old @books).stages and @books.reserves == (old @books).reserves

  // The payouts that are logged are the ones that the books were charged for.
  claim every id, paid in @books.paid_out {
    paid.units - (old @books).paid_out[id].units
      == @log.sum(entry => cents_paid(entry, id)) - (old @log).sum(entry => cents_paid(entry, id))
  }

  for household in 0..@books.day.households.size {
    if not @books.is_payable(household) { continue }
    amount = @books.pay_out(household, payouts.to_keep_back(@books, review, household, now))
    if amount > 0 { @note(now, :paid_out(household, amount)) }
  }
}

// An instruction that may have taken effect is never repeated. The desk only asks what became of
// it.
fn Desk.inquire(edit self, now: Minute) -> List<Errand> {
  claim every errand in result { errand is not :close(_) | :call(_, _) }

  if now > @books.day.cutoff + overtime { return [] }
  due = @inquiries.filter_map((sale, next) => if next is some(at) and at <= now {
    sale
  } else {
    none
  })

  var errands = List<Errand>()
  for sale in due {
    :instructed(given) = @books.stages[sale] else panic("an uncertain closing was instructed")
    @inquiries[sale] = none  // Nobody asks again until this inquiry is back.
    errands.push(:inquire(given))
  }

  errands
}

fn Desk.instruct(edit self, group: Group, now: Minute) -> List<Errand> {
  claim are_sent_once(result, (old @books).stages, @books.stages)
  claim are_booked(result, @books.stages)
  claim every errand in result { errand is :close(_) }

  instructions = @books.instruct(group.turns, now) catch _ {
    panic("the ledger accepts every group in which the review found no trouble")
  }

  // A late refusal or new figures, halfway up the group, would strand a household that has sold.
  members = group.turns.keys()
  for sale in members { @requests.drop_overdue(sale) }
  @queued.extend(top_ups.to_queue(@books, group))

  if not members.all(sale => @started.has(sale)) {
    @started.extend(members)
    @note(now, :started(members))
  }

  for instruction in instructions { @note(now, :instructed(instruction)) }
  instructions.map(instruction => Errand.close(instruction))
}

fn Desk.ask(edit self, group: Group, review: Review, now: Minute) -> List<Errand> {
  claim every errand in result { errand is not :close(_) | :call(_, _) }

  if renewals.can_wait_them_out(@books, @requests, review, group) { return [] }

  deadline = min(now + @books.day.patience, @books.day.cutoff)
  var errands = List<Errand>()
  wanted = rounds.to_ask(@books, @requests, review, group, now)
    else renewals.to_ask(@books, @requests, group, review.outlook(group), now)
  for (sale, kind) in wanted {
    if @books.papers[sale].expiry(kind) is some(expires) {
      is_chase = @requests.get(sale, kind).is_stalled
      @tracer.note_renewal(@books, sale, kind, is_chase, now)
      if not is_chase { @note(now, :renewing(sale, kind, expires)) }
    }

    @requests.send(sale, kind, now)
    errands.push(:confirm(sale, kind, now, deadline))
  }

  errands
}

fn Desk.call_banks(edit self, plan: Plan, review: Review, now: Minute) -> List<Errand> {
  claim every errand in result { errand is not :close(_) }
  claim are_reserved(result, @books.reserves)
  claim every id, reserve in @books.reserves {
    reserve.arrived == (old @books).reserves[id].arrived
      and if calls(result, id) == 0 {
        reserve.standing == (old @books).reserves[id].standing
      } else {
        calls(result, id) == 1
          and (old @books).reserves[id].standing is :idle
          and reserve.standing is :out(_)
      }
  }

  var errands = List<Errand>()
  for lack in top_ups.to_call(@books, plan, review) {
    call = @books.call(lack, now) else panic("only what can be called for is proposed")
    @note(now, :calling(call))
    errands.push(:call(call, @books.day.cutoff + overtime))
  }

  errands
}
