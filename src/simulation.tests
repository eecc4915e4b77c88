import json
import tasks
import ./timeline { DayClock, next_minute }

// Asks at minute 0 for an approval, with a deadline of 60, and says when the reply came.
fn ask_lender(changes: Str) -> (Minute, Reply) {
  simulation = Simulation {
    sales: [Sale { home: "Alder", seller: 0, buyer: 1, price: 100, loan: 80 }],
    scripts: [json.decode_strict<Script>("\{\"approval\": [{changes}]}")],
  }

  with Timeline = DayClock.new(0), Mail = Mailbag.new() {
    with Offices = simulation {
      Timeline.add_task()
      tasks.all(
        () => for _ in 0..60 { next_minute() },
        () => {
          :ok(reply) = Offices.confirm(0, :approval, 60) else panic("nothing interrupts the call")
          now = Timeline.now()
          Timeline.end_task()
          (now, reply)
        },
      ).1
    }
  }
}

test ask_lender {
  ""                      => (5, :confirmed(Confirmation { terms: :approval(80), expires: 1445 }))
  `{"takes": "1h", "lasts": "2h", "loan": 70}` => (60, :confirmed(Confirmation { terms: :approval(70), expires: 180 }))
  `{"takes": "61m"}`      => (60, :no_answer)
  `{"answer": "lost"}`    => (60, :no_answer)
  `{"answer": "not_yet"}` => (5, :not_yet)
  `{"answer": "no", "reason": "low appraisal"}` => (5, :refused("low appraisal"))
}
