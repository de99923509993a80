import server/scenarios { TestClient }
import ./account { joined }
import ./drafting { publish_example }
import ./main { play }
import ./outcomes { advise, advise_need }
import ./paths { save_path }
import ./people { invited }

with scenarios

pub const hotel = "I paid for a hotel on a work trip."

pub fn words_on(reader: TestClient, path_id: Str) -> Text? {
  reader.send(Server.paths.one(path_id)).situation
}

test "a situation has up to 300 characters, and only goes with a wrong or missing result" {
  play(() => {
    (_, ann, (ada, _)) = (publish_example(), joined("ann"), invited("ada", :adviser))
    id = save_path(ann, "Payroll")
    expect advise(ada, id, "Payroll", hotel) fails e
      and e.message == "A right result can't have a situation."
    expect ann.send(Server.paths.one(id)).advice is none

    // This writes the body by hand, since a caller needn't keep to the situation's type.
    for (length, status) in [(301, 400), (300, 200)] {
      fields = `"seen": 0, "need": {"offered": [3]}, "reply": ""`
      body = "\{\"id\": \"{id}\", {fields}, \"situation\": \"{"é".repeat(length)}\"}"
      expect ada.post("/_calls/outcomes/record", body).status() == status
    }

    expect words_on(ann, id) == "é".repeat(300)
    advise_need(ada, id, :missing("Legal"), " {hotel}\n")
    expect words_on(ann, id) == hotel
  })
}

test "a blank situation is none" {
  play(() => {
    (_, ann, (ada, _)) = (publish_example(), joined("ann"), invited("ada", :adviser))
    id = save_path(ann, "Payroll")
    for blank in ["", " \n", "\u{a0}\u{200b}"] {
      for service in ["Expenses", "Payroll"] {
        advise(ada, id, "Expenses", hotel)
        advise(ada, id, service, blank)
        expect words_on(ann, id) is none
      }
    }
  })
}
