// Scenes in which people share their situations, and editors read them.
import test_tabs { BrowserTab, css }
import server/scenarios { wait }
import ./main { play }
import ./paths
import ./scenes/accounts { id_of, invited }
import ./scenes/advice { Needed, advise, hotel, save_path, share, share_new, situation_on }
import ./scenes/guides { pay_question, publish_draft, publish_example, reword_draft }
import ./scenes/office { Office, open_office }
import ./scenes/screens { catch_up_time }

with scenarios, test_tabs

test "the link counts what awaits an answer, and the owner can change their mind" {
  play(() => {
    Office { ann, ada, .. } = open_office()
    id = save_path(ann, "Payroll")
    advise(ada, id, :offered("Expenses"), hotel)
    advise(ada, save_path(ann, "Payroll"), :offered("Expenses"), "A taxi")
    advise(ada, save_path(ann, "Payroll"), :offered("Expenses"))
    tab = ann.open_tab("/")
    tab.click("My paths (2)")
    expect tab.texts(css(".awaited a")) == [hotel, "A taxi"]
    for target in ["A taxi", "Decline", "My paths (1)", hotel] { tab.click(target) }
    expect tab.screen().contains("Editors, admins and advisers read these words")
      and tab.screen().contains("Other employees may be shown these words alone")

    for (button, state) in [
      ("Share it", "Shared"), ("Stop sharing", "Not shared"), ("Share it", "Shared"),
    ] {
      // Each takes the last one's place, and mustn't be undone by the next.
      tab.double_click(button)
      expect tab.texts(css(".situation-card .badge")) == [state] and tab.is_visible("My paths")
    }

    advisers_tab = ada.open_tab("/paths/{id}")
    expect advisers_tab.is_visible("Shared") and not advisers_tab.is_visible("Stop sharing")
  })
}

test "sharing is refused if the words change on screen, and the new ones are shown" {
  play(() => {
    Office { ann, ada, .. } = open_office()
    id = save_path(ann, "Payroll")
    advise(ada, id, :offered("Expenses"), hotel)
    tab = ann.open_tab("/paths/{id}")
    advise(ada, id, :offered("Expenses"), "I paid for a taxi.")
    wait(each(0s, catch_up_time))
    tab.click("Share it")
    wait(catch_up_time)
    expect tab.screen().contains("has changed") and tab.is_visible("I paid for a taxi.")
    expect situation_on(ann, id).consent is :awaited
    tab.click("Share it")
    wait(catch_up_time)
    expect situation_on(ann, id).consent is :given
  })
}

test "the service needed is on the first screen, before the situation, at any width" {
  set_time_limit(2m)
  note = each("", "A long story. ".repeat(70))
  play(() => {
    Office { ann, ada, .. } = open_office()
    id = save_path(ann, "Payroll", note)
    advise(ada, id, :offered("Expenses"), hotel)
    tab = ann.open_tab("/paths/{id}")
    expect tab.texts(css(".service h2, .contact")) == ["Expenses", "Room 310, extension 4320"]
    for width in [1280, 800, 390] {
      tab.resize(width, 800)
      service = tab.bounding_box(css(".service"))

      // On a phone, the links cover the foot of the screen.
      fold = if width == 390 { tab.bounding_box(css(".shell nav")).y } else { 800.0 }
      expect service.y >= 0.0 and service.y + service.height <= fold
      expect service.y + service.height <= tab.bounding_box(css(".situation-card")).y
    }

    tab.click("Share it")
    expect situation_on(ann, id).consent is :given

    tab.visit("/paths/{share_new(ann, ada, "Payroll", :missing("Legal"), "My will")}")
    expect tab.bounding_box(css(".alert", showing: "Legal")).y
      < tab.bounding_box(css(".situation-card")).y
  })
}

// Lists the ranking's situations, each after the question that it's under.
fn listed(tab: BrowserTab) -> List<Text> {
  tab.visit("/ranking")
  var found = List<Text>()
  for i, question in tab.texts(css(".ranking a")) {
    found += tab.texts(css(".ranking > li:nth-child({i + 1}) li")).map(it => "{question} {it}")
  }

  found
}

test "an editor reads a situation once it's shared, and nothing else of its path" {
  play(() => {
    (admin, ann, ada) = (publish_example(), invited("annabel"), invited("ada", :adviser))
    id = save_path(ann, "Payroll", "Room 12, 3 May")
    advise(ada, id, :offered("Expenses"), hotel, "Bring the receipt")
    tab = invited("ed", :editor).open_tab("/ranking")
    expect tab.texts(css(".score small"))[0] == "100% of 1 person"
    for target in [pay_question, "Reword"] { tab.click(target) }
    expect not tab.received_text().contains("hotel")

    share(ann, id)
    wait(catch_up_time)
    expect tab.texts(css(".situations li")) == ["{hotel} Needed Expenses"]
    expect listed(tab) == ["{pay_question} {hotel} Needed Expenses"]
    tab.click(pay_question)
    expect tab.texts(css(".situations li")) == ["{hotel} Needed Expenses"]
    expect tab.received_text().contains("hotel")
    for secret in ["Room 12", "receipt", "annabel", id_of(admin, "annabel"), id] {
      expect not tab.received_text().contains(secret)
    }
  })
}

test "a correction hides a situation until it's shared again, unless it's only to the reply" {
  play(() => {
    Office { admin: editor, ann, ada } = open_office()
    (id, tab) = (share_new(ann, ada, "Payroll", :offered("Expenses"), hotel), editor.open_tab("/"))
    advisers_tab = ada.open_tab("/paths/{id}")
    advisers_tab.click("Correct the outcome")
    advisers_tab.type("Reply (optional)", "Bring the receipt")
    advisers_tab.click("Record outcome")
    expect ann.send(Server.paths.one(id)).advice?.reply == "Bring the receipt"
    expect listed(tab) == ["{pay_question} {hotel} Needed Expenses"]

    advise(ada, id, :offered("Facilities"), hotel)
    expect listed(tab).is_empty()
    share(ann, id)
    expect listed(tab) == ["What do you need help with? {hotel} Needed Facilities"]
    advise(ada, id, :offered("Payroll"))
    expect listed(tab).is_empty()
  })
}

test "situations go in alphabetical order, under the words that were read or the missing service" {
  play(() => {
    Office { admin: editor, ann, ada } = open_office()
    for words in ["Zoo tickets", "a hotel", "École fees", "Bus fare"] {
      _ = share_new(ann, ada, "Payroll", :offered("Expenses"), words)
    }

    for (old_text, text) in [(pay_question, "Is it salary?"), ("Is it salary?", "Is it wages?")] {
      reword_draft(editor, old_text, text)
      publish_draft(editor)
      _ = share_new(ann, ada, "Expenses", :offered("Payroll"), "After {text}")
    }

    for (name, words) in [("legal", "My will"), ("Travel", "A visa"), ("Legal", "a lease")] {
      _ = share_new(ann, ada, "Payroll", :missing(name), words)
    }

    tab = editor.open_tab("/")
    expect listed(tab) == ["Is it wages? After Is it wages? Needed Payroll"]
    expect tab.texts(css(".missing > li:first-child li"))
      == ["a lease Needed Legal", "My will Needed legal"]
    expect tab.texts(css(".missing > li:last-child q")) == ["A visa"]
    tab.click("Is it wages?")
    expect [1, 2, 3].map(nth => tab.texts(css("article:nth-child({nth}) q")).join(", "))
      == ["After Is it wages?", "After Is it salary?", "a hotel, Bus fare, École fees, Zoo tickets"]
    tab.click("Reword")
    expect tab.texts(css("q")) == ["After Is it wages?"]
  })
}
