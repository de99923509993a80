// Scenes in which Al records an outcome while Ada has the form for it open.
import test_tabs { BrowserTab }
import server/scenarios { TestClient, wait }
import ./account { joined }
import ./drafting { publish_example }
import ./main { play }
import ./outcomes { advise }
import ./paths { save_path }
import ./people { invited }
import ./practice { make_try }
import ./review_page { choose_service, situation_field }
import ./situations { hotel, share, situation_on, words_on }
import ./trials { start_trial }

with scenarios, test_tabs

// Ann has saved a path to Payroll, and `tab` is Ada's page for it.
data Desk { editor: TestClient, ann: TestClient, al: TestClient, id: Text, tab: BrowserTab }

fn open_desk() -> Desk {
  (editor, ann, (al, _)) = (publish_example(), joined("ann"), invited("al", :adviser))
  id = save_path(ann, "Payroll")
  Desk { editor, ann, al, id, tab: invited("ada", :adviser).0.open_tab("/paths/{id}") }
}

fn Desk.is_stopped(self) -> Bool {
  @tab.click("Record outcome")
  wait(15s)
  @tab.address() != "/review"
}

test "agreeing with a colleague keeps their situation, its sharing and its tries" {
  play(() => {
    desk = open_desk()
    Desk { editor, ann, al, id, tab } = desk
    advise(al, id, "Expenses", hotel, "Bring the receipt")
    share(ann, id)
    trial = start_trial(editor, [hotel])
    make_try(joined("bo"), hotel, "Expenses")
    editor.send(Server.trials.close(trial))
    shared = situation_on(ann, id)

    choose_service(tab, "Expenses")
    expect desk.is_stopped()
    expect tab.value(situation_field) == hotel
    expect not desk.is_stopped()
    path = ann.send(Server.paths.one(id))
    expect path.advice?.adviser == "ada" and path.advice?.reply == "Bring the receipt"
    expect path.situation == shared and shared.consent is :given
    expect editor.send(Server.trials.list()).map(it => (it.situations, it.tries)) == [(1, 1)]
  })
}

test "a correction keeps a colleague's new words, unless its adviser typed or cleared their own" {
  (room, taxi) = ("I paid for a room.", "I paid for a taxi.")
  typed: Str? = each(none, some(taxi), some(""))
  play(() => {
    desk = open_desk()
    Desk { ann, al, id, tab, .. } = desk
    advise(al, id, "Expenses", hotel, "Bring the receipt")
    share(ann, id)
    tab.reload()
    tab.click("Correct the outcome")
    if typed is some(words) { tab.type(situation_field, words) }
    advise(al, id, "Expenses", room, "Bring the receipt")
    share(ann, id)

    tab.type("Reply (optional)", "Ask at the desk")
    expect desk.is_stopped()
    expect tab.value(situation_field) == (typed else room)
    expect not desk.is_stopped()
    path = ann.send(Server.paths.one(id))
    expect path.advice?.reply == "Ask at the desk"
    match typed {
      none => {
        expect path.situation?.words == room and situation_on(ann, id).consent is :given
      }
      some("") => { expect words_on(ann, id) is none }
      else => {
        expect path.situation?.words == taxi and situation_on(ann, id).consent is :awaited
      }
    }
  })
}
