// Scenes in which Al records an outcome while Ada has the form for it open.
import random
import test_tabs { BrowserTab, css }
import server/scenarios { TestClient, wait }
import ../share/situation { Consent }
import ./main { play }
import ./paths
import ./scenes/accounts { invited, joined }
import ./scenes/advice { Needed, advise, hotel, save_path, share, situation_on, words_on }
import ./scenes/office { Office, open_office }
import ./scenes/screens { catch_up_time, choose_service, situation_field }
import ./scenes/trial_runs { make_try, start_trial }
import ./trials

with scenarios, test_tabs

// Ann has saved a path to Payroll, and `tab` is Ada's page for it.
data Desk { editor: TestClient, ann: TestClient, al: TestClient, id: Text, tab: BrowserTab }

fn open_desk() -> Desk {
  Office { admin: editor, ann, ada } = open_office()
  al = invited("al", :adviser)
  id = save_path(ann, "Payroll")
  Desk { editor, ann, al, id, tab: ada.open_tab("/paths/{id}") }
}

fn Desk.is_stopped(self) -> Bool {
  @tab.click("Record outcome")
  wait(catch_up_time)
  @tab.address() != "/review"
}

test "agreeing with a colleague keeps their situation, its sharing and its tries" {
  play(() => {
    desk = open_desk()
    Desk { editor, ann, al, id, tab } = desk
    advise(al, id, :offered("Expenses"), hotel, "Bring the receipt")
    share(ann, id)
    trial = start_trial(editor, [hotel])
    make_try(joined("bo"), hotel, "Expenses")
    editor.send(Server.trials.close(trial))
    shared = situation_on(ann, id)

    choose_service(tab, "Expenses")
    expect desk.is_stopped()
    expect tab.value(situation_field) == hotel
    expect not desk.is_stopped()
    path = ann.send(Server.paths.one(id))
    expect path.advice?.adviser == "ada" and path.advice?.reply == "Bring the receipt"
    expect path.situation == shared and shared.consent is :given
    expect editor.send(Server.trials.list()).map(it => (it.situations, it.tries)) == [(1, 1)]
  })
}

test "a correction keeps a colleague's new words, unless its adviser typed or cleared their own" {
  (room, taxi) = ("I paid for a room.", "I paid for a taxi.")
  typed: Str? = each(none, some(taxi), some(""))
  play(() => {
    desk = open_desk()
    Desk { ann, al, id, tab, .. } = desk
    advise(al, id, :offered("Expenses"), hotel, "Bring the receipt")
    share(ann, id)
    tab.reload()
    tab.click("Correct the outcome")
    if typed is some(words) { tab.type(situation_field, words) }
    advise(al, id, :offered("Expenses"), room, "Bring the receipt")
    share(ann, id)

    tab.type("Reply (optional)", "Ask at the desk")
    expect desk.is_stopped()
    expect tab.value(situation_field) == (typed else room)
    expect not desk.is_stopped()
    path = ann.send(Server.paths.one(id))
    expect path.advice?.reply == "Ask at the desk"
    match typed {
      none => {
        expect path.situation?.words == room and situation_on(ann, id).consent is :given
      }
      some("") => { expect words_on(ann, id) is none }
      else => {
        expect path.situation?.words == taxi and situation_on(ann, id).consent is :awaited
      }
    }
  })
}

table Pick | needed: Needed {
  right    | :offered("Payroll")
  wrong    | :offered("Expenses")
  other    | :offered("Facilities")
  missing  | :missing("Legal")
}

fn Desk.choose(self, pick: Pick) {
  match pick.needed {
    :offered(name) if pick is :right => @tab.click("{name}, as the guide said")
    :offered(name) => choose_service(@tab, name)
    :missing(name) => {
      @tab.click("One that the guide didn't offer")
      @tab.type("Missing service", name)
    }
  }
}

fn Desk.open_form(self, pick: Pick) {
  @tab.click(css("button", showing: " the outcome"))
  @choose(pick)
}

fn Desk.al_records(self, pick: Pick, words: Str) {
  situation = if pick is :right { "" } else { words }
  advise(@al, @id, pick.needed, situation)
  if situation != "" { share(@ann, @id) }
}

// `typed` is what Ada last put in the field, if anything. Returns whether her outcome was recorded.
fn Desk.check_press(self, pick: Pick, typed: Text?) -> Bool {
  before = @ann.send(Server.paths.one(@id))
  saved_words = before.situation?.words else ""
  words = if pick is :right { "" } else { typed else saved_words }
  if @is_stopped() {
    expect @ann.send(Server.paths.one(@id)) == before
    expect pick is :right or @tab.value(situation_field) == words
    return false
  }

  after = @ann.send(Server.paths.one(@id))
  expect (after.situation?.words else "") == words
  if words == saved_words and after.advice?.need == before.advice?.need {
    expect after.situation == before.situation
  } else {
    expect after.situation?.consent != Consent.given
  }

  true
}

test "a situation's words only change if its field was edited, or for a right result" {
  set_time_limit(5m)
  seed = u64(each(0..8))
  play(() => {
    desk = open_desk()
    var dice = random.new(seed), chosen = Pick.wrong, typed: Text? = none
    desk.choose(chosen)
    for _ in 0..80 {
      (pick, words) =
        (Pick.all[dice.below(4)], ["", "A taxi", "A hotel,\nand a meal"][dice.below(3)])
      match dice.below(10) {
        0..=2 => desk.al_records(pick, words)
        3 | 4 => {
          chosen = pick
          desk.choose(chosen)
        }
        5 if chosen is not :right => {
          for text in ["x", words] { desk.tab.type(situation_field, text) }
          typed = words
        }
        6 => {
          desk.tab.click("Cancel")
          desk.open_form(chosen)
          typed = none
        }
        7 => wait(catch_up_time)
        else => if desk.check_press(chosen, typed) {
          desk.tab.visit("/paths/{desk.id}")
          desk.open_form(chosen)
          typed = none
        }
      }
    }
  })
}

// Only a direct call can save these.
test "a situation's line endings survive a colleague's agreeing" {
  play(() => {
    (desk, words) = (open_desk(), "A hotel,\r\nand a meal")
    desk.al_records(:wrong, words)
    desk.choose(:wrong)
    expect desk.is_stopped() and not desk.is_stopped()
    expect words_on(desk.ann, desk.id) == words
  })
}
