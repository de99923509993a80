import server/scenarios
import ./main { play }
import ./outcomes
import ./paths
import ./roles { Role }
import ./scenes/accounts { invited, joined }
import ./scenes/advice { Needed, advise, hotel, save_path, share, situation_on, words_on }
import ./scenes/guides { publish_example }
import ./scenes/office { Office, open_office }
import ./scenes/races { race }

with scenarios

test "a situation has up to 300 characters, and only goes with a wrong or missing result" {
  play(() => {
    Office { ann, ada, .. } = open_office()
    id = save_path(ann, "Payroll")
    expect advise(ada, id, :offered("Payroll"), hotel) fails e
      and e.message == "A right result can't have a situation."
    expect ann.send(Server.paths.one(id)).advice is none

    // This writes the body by hand, since a caller needn't keep to the situation's type.
    for (length, status) in [(301, 400), (300, 200)] {
      fields = `"seen": 0, "need": {"offered": [3]}, "reply": ""`
      body = "\{\"id\": \"{id}\", {fields}, \"situation\": \"{"é".repeat(length)}\"}"
      expect ada.post("/_calls/outcomes/record", body).status() == status
    }

    expect words_on(ann, id) == "é".repeat(300)
    advise(ada, id, :missing("Legal"), " {hotel}\n")
    expect words_on(ann, id) == hotel
  })
}

test "a blank situation is none" {
  play(() => {
    Office { ann, ada, .. } = open_office()
    id = save_path(ann, "Payroll")
    for blank in ["", " \n", "\u{a0}\u{200b}"] {
      for service in ["Expenses", "Payroll"] {
        advise(ada, id, :offered("Expenses"), hotel)
        advise(ada, id, :offered(service), blank)
        expect words_on(ann, id) is none
      }
    }
  })
}

test "only its owner shares or declines a situation, whatever their role" {
  role = Role.all[each(0..4)]
  play(() => {
    (admin, ann, ada) = (publish_example(), invited("ann", role), invited("ada", :adviser))
    id = save_path(ann, "Payroll")
    advise(ada, id, :offered("Expenses"), hotel)
    seen = Seen.of(situation_on(ann, id))
    for other in [joined("bo"), ada, admin] {
      for is_shared in [true, false] {
        expect other.send(Server.situations.answer(id, seen, is_shared)) fails e
          and e.kind is :not_found
      }

      expect other.send(Server.situations.awaited_count()) == 0
      expect other.send(Server.situations.awaited()).is_empty()
    }

    expect ann.send(Server.situations.awaited_count()) == 1
    share(ann, id)
    expect situation_on(ann, id).consent is :given
  })
}

test "a correction asks again just when it changes the words or the needed service" {
  is_shared = each(true, false)
  play(() => {
    Office { ann, ada, .. } = open_office()
    id = save_path(ann, "Payroll")
    advise(ada, id, :offered("Expenses"), hotel)
    corrections: List<(Needed, Text, Bool)> = [
      (:offered("Expenses"), "{hotel} ", false),
      (:offered("Expenses"), hotel.lower_ascii(), true),
      (:offered("Expenses"), hotel, true),
      (:offered("Budget Office"), hotel, true),
      (:missing("Legal"), hotel, true),
      (:missing("LEGAL"), hotel, false),
      (:missing("Travel"), hotel, true),
    ]
    for i, (needed, words, asks_again) in corrections {
      share(ann, id, is_shared)
      answered = situation_on(ann, id)
      advise(ada, id, needed, words, "Reply {i}")
      expect (situation_on(ann, id) == answered) == not asks_again
      expect ann.send(Server.situations.awaited_count()) == if asks_again { 1 } else { 0 }
    }
  })
}

test "an answer that arrives late doesn't undo a newer one, or share what was written afresh" {
  play(() => {
    Office { ann, ada, .. } = open_office()
    id = save_path(ann, "Payroll")
    advise(ada, id, :offered("Expenses"), hotel)
    share(ann, id, false)
    late = Server.situations.answer(id, Seen.of(situation_on(ann, id)), true)
    for is_shared in [true, false] { share(ann, id, is_shared) }
    expect ann.send(late) fails e and e.message.contains("has changed since you saw it")
    advise(ada, id, :offered("Payroll"))
    expect ann.send(late) fails e and e.message == "An adviser has removed this situation."
    advise(ada, id, :offered("Expenses"), hotel)
    expect ann.send(late) fails e and e.message.contains("has changed since you saw it")
  })
}

test "words that are corrected as their owner shares them aren't shared" {
  play(() => {
    Office { ann, ada, .. } = open_office()
    id = save_path(ann, "Payroll")
    advise(ada, id, :offered("Expenses"), hotel)
    _ = race(
      (ann, Server.situations.answer(id, Seen.of(situation_on(ann, id)), true)),
      (ada, Server.outcomes.record(id, Seen.of(1), :offered([1, 1, 0]), "A taxi", "")),
    )
    expect situation_on(ann, id) is SituationDetail { words: "A taxi", consent: :awaited, .. }
  })
}
