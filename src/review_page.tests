// Scenes in which advisers use the page.
import test_tabs { css }
import server/scenarios { wait }
import ./main { play }
import ./paths
import ./scenes/accounts { invited, joined }
import ./scenes/advice { Needed, advise, hotel, save_path, words_on }
import ./scenes/guides { pay_question, publish_draft, publish_example, replace_with_service }
import ./scenes/office { Office, open_office }
import ./scenes/screens { catch_up_time, choose_service, situation_field }

with scenarios, test_tabs

test "an adviser takes the oldest path, sees where it parted, and records the outcome" {
  play(() => {
    Office { ann, ada, .. } = open_office()
    id = save_path(ann, "Payroll")
    _ = (save_path(joined("cy"), "Facilities"), save_path(joined("bo"), "Facilities"))
    tab = ada.open_tab("/")
    tab.click("Review (3)")
    expect tab.texts(css(".row-link")) == ["ann", "cy", "bo"]
    tab.click("Employee")
    expect tab.texts(css(".row-link")) == ["ann", "bo", "cy"]
    tab.click("ann")
    tab.click("Record outcome")
    expect tab.is_visible("Choose the service that they needed.")

    choose_service(tab, "paying you back")
    expect tab.texts(css(".fork h3")) == ["Is it about getting paid?"]
    tab.type("Reply (optional)", "Bring the receipt")
    tab.click("Record outcome")
    expect tab.texts(css(".row-link")) == ["cy", "bo"] and tab.is_visible("Review (2)")
    tab.click("Recorded")
    expect tab.texts(css("td"))[..4]
      == ["ann ann@example.com", "Payroll", "Expenses", "Wrong service"]

    anns_tab = ann.open_tab("/paths/{id}")
    expect anns_tab.is_visible("Bring the receipt")
      and not anns_tab.is_visible("Correct the outcome")
  })
}

test "an adviser records a missing service, and then corrects that" {
  play(() => {
    Office { ann, ada, .. } = open_office()
    id = save_path(ann, "Payroll")
    tab = ada.open_tab("/paths/{id}")
    tab.click("One that the guide didn't offer")
    tab.type("Missing service", "Pensions")
    tab.click("Record outcome")
    tab.visit("/paths/{id}")
    expect tab.is_visible("Not in the guide")
    tab.click("Correct the outcome")
    expect tab.value("Missing service") == "Pensions"
    tab.click("Payroll, as the guide said")
    tab.click("Record outcome")
    tab.visit("/paths/{id}")
    expect tab.is_visible("Right service") and tab.count(css(".fork")) == 0
  })
}

test "an adviser writes a situation from scratch, and a right result removes it" {
  play(() => {
    Office { ann, ada, .. } = open_office()
    id = save_path(ann, "Payroll", "Room 12, 3 May")
    tab = ada.open_tab("/paths/{id}")
    choose_service(tab, "Expenses")
    expect tab.value(situation_field) == "" and tab.screen().contains("Name nobody")
    tab.type(situation_field, "a".repeat(301))
    tab.click("Record outcome")
    expect tab.is_visible("Keep the situation to 300 characters.")
    tab.type(situation_field, hotel)
    tab.click("Record outcome")
    expect ann.open_tab("/paths/{id}").is_visible(hotel)

    tab.visit("/paths/{id}")
    tab.click("Correct the outcome")
    expect tab.value(situation_field) == hotel
    tab.click("Payroll, as the guide said")
    expect tab.is_visible("Recording a right result removes the situation.")
    tab.click("Record outcome")
    expect words_on(ann, id) is none
  })
}

test "a situation that's typed for one path doesn't turn up in another's form" {
  play(() => {
    _ = publish_example()
    for name in ["ann", "bo"] { _ = save_path(joined(name), "Payroll") }
    tab = invited("ada", :adviser).open_tab("/review")
    for name in ["ann", "bo"] {
      tab.click(name)
      choose_service(tab, "Expenses")
      expect tab.value(situation_field) == ""
      tab.type(situation_field, hotel)
      tab.click("Review (2)")
    }
  })
}

test "an adviser is shown a colleague's outcome before they can replace it" {
  play(() => {
    Office { ann, ada, .. } = open_office()
    al = invited("al", :adviser)
    id = save_path(ann, "Payroll")
    tab = ada.open_tab("/paths/{id}")
    choose_service(tab, "Expenses")
    advise(al, id, :offered("Facilities"))
    wait(catch_up_time)
    tab.click("Record outcome")
    expect tab.screen().contains("has changed") and tab.screen().contains("Recorded by al")
    tab.click("Record outcome")
    expect al.send(Server.paths.one(id)).advice?.adviser == "ada"
  })
}

// Payroll comes first in the guide, and its description has "tax forms".
test "an adviser who types Tax doesn't get Payroll" {
  play(() => {
    Office { admin: editor, ann, ada } = open_office()
    replace_with_service(editor, "Is it personal?", "Tax")
    publish_draft(editor)
    tab = ada.open_tab("/paths/{save_path(ann, "Facilities")}")
    choose_service(tab, "Tax")
    expect tab.value("Service needed") == "Tax"
  })
}

test "an adviser can tell two colleagues of the same name apart" {
  play(() => {
    _ = publish_example()
    ids = ["one", "two"].map(it => save_path(joined(it, shown_as: "Sam Lee"), "Payroll"))
    tab = invited("ada", :adviser).open_tab("/review")
    expect tab.texts(css("td:first-child"))
      == ["Sam Lee one@example.com", "Sam Lee two@example.com"]
    tab.type("Search", "two@")
    wait(5s)
    expect tab.texts(css("td:first-child")) == ["Sam Lee two@example.com"]
    expect tab.attribute(css(".row-link"), "href") == "/paths/{ids[1]}"
    for i, id in ids {
      tab.visit("/paths/{id}")
      expect tab.is_visible("one@example.com") == (i == 0)
      expect tab.is_visible("two@example.com") == (i == 1)
    }
  })
}

test "Review and a path's page fit a phone, even with a long address" {
  name = each("two", "w".repeat(64))
  play(() => {
    _ = publish_example()
    ada = invited("ada", :adviser)
    owner = joined(name, shown_as: "Sam Lee")
    id = save_path(owner, "Payroll", "My train ticket")
    advise(ada, save_path(owner, "Payroll"), :offered("Expenses"))
    tab = ada.open_tab("/")
    tab.resize(390, 800)
    for address in ["/review", "/review?pile=recorded", "/paths/{id}"] {
      tab.visit(address)
      expect tab.is_visible("{name}@example.com") and not tab.overflows_horizontally(css("html"))
    }
  })
}

test "a path that's saved while Review is open appears there" {
  play(() => {
    Office { ann, ada, .. } = open_office()
    tab = ada.open_tab("/review")
    _ = save_path(ann, "Payroll")
    wait(catch_up_time)
    expect tab.texts(css("td:first-child")) == ["ann ann@example.com"]
  })
}

test "an adviser records the outcome of her own path, and shares its situation" {
  play(() => {
    _ = publish_example()
    ada = invited("ada", :adviser)
    id = save_path(ada, "Payroll")
    tab = ada.open_tab("/paths/{id}")
    expect tab.is_visible("Withdraw this path") and not tab.is_visible("Record outcome")
    tab.click("Record the outcome")
    choose_service(tab, "Expenses")
    tab.type(situation_field, hotel)
    for target in ["Record outcome", "Ranking"] { tab.click(target) }
    expect tab.texts(css(".ranking a"))[0] == pay_question
    expect tab.texts(css(".score small"))[0] == "100% of 1 person"
    expect tab.count(css(".situations li")) == 0

    for target in ["My paths (1)", hotel, "Share it", "Ranking"] { tab.click(target) }
    expect tab.texts(css(".ranking > li:first-child li")) == ["{hotel} Needed Expenses"]
  })
}
