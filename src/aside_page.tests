// Scenes in which advisers set paths aside, and their owners read why.
import test_tabs { BrowserTab, css, role }
import server/scenarios { TestClient, kill, start, wait }
import ../share/aside { Reason, why_wrong_stays }
import ./main { play }
import ./paths
import ./ranking
import ./scenes/accounts { invited, joined }
import ./scenes/advice { advise, piles, put_aside, put_back, save_path }
import ./scenes/guides { pay_question, publish_example }
import ./scenes/office { Office, open_office }
import ./scenes/screens { catch_up_time, choose_service }

with scenarios, test_tabs

const promise = "An adviser will record whether this was the right service."

fn set_aside_as(tab: BrowserTab, reason: Str) {
  tab.type("Reason to set it aside", reason)
  tab.click("Set it aside")
}

fn listed_under(tab: BrowserTab, pile: Str) -> List<Text> {
  tab.click(role(:tab, pile))
  tab.texts(css(".row-link"))
}

test "an adviser sets a duplicate aside, its owner reads why, and another brings it back" {
  play(() => {
    Office { ann, ada, .. } = open_office()
    (_, id) = (save_path(ann, "Payroll"), save_path(ann, "Payroll", "Hotel bill"))
    _ = save_path(joined("bo"), "Facilities")
    tab = ada.open_tab("/paths/{id}")
    tab.click("Set it aside")
    expect tab.is_visible("Choose a reason.") and tab.is_visible("Review (3)")
    set_aside_as(tab, "Duplicate")
    if each(false, true) {
      kill()
      start([])
      tab.reload()
    }

    expect tab.is_visible("Review (2)") and listed_under(tab, "Waiting") == ["ann", "bo"]
    expect listed_under(tab, "Recorded").is_empty() and listed_under(tab, "Set aside") == ["ann"]
    expect tab.texts(css("td"))[..4]
      == ["ann ann@example.com", "Payroll", "Duplicate", "Hotel bill"]
    tab.type("Search", "hotel")
    wait(5s)
    expect listed_under(tab, "Set aside") == ["ann"] and listed_under(tab, "Waiting").is_empty()

    anns_tab = ann.open_tab("/my-paths")
    expect anns_tab.texts(css("td .badge")) == ["Set aside", "Waiting"]
    anns_tab.visit("/paths/{id}")
    expect anns_tab.texts(css("main .badge, .remark > :last-child"))
      == ["Set aside", "Duplicate", "Hotel bill"]
    expect anns_tab.is_visible("Withdraw this path")
    expect not anns_tab.is_visible(promise) and not anns_tab.is_visible("Bring it back")

    als_tab = invited("al", :adviser).open_tab("/paths/{id}")
    als_tab.double_click("Bring it back")
    als_tab.click("Review (3)")
    expect als_tab.texts(css(".excerpt")) == ["", "Hotel bill", ""]
    expect listed_under(als_tab, "Set aside").is_empty()
      and als_tab.is_visible("No path is set aside.")
    wait(catch_up_time)
    expect anns_tab.is_visible(promise) and not anns_tab.screen().contains("Duplicate")
  })
}

test "Set aside lists the newest saved first, and the lists sort by what they show" {
  play(() => {
    Office { ann, ada, .. } = open_office()
    ids = ["Payroll", "Expenses", "Facilities", "Purchasing"].map(it => save_path(ann, it))
    advise(ada, ids[0], :offered("Payroll"))
    for (i, reason) in [(1, Reason.duplicate), (2, Reason.mistake), (0, Reason.unknown)] {
      put_aside(ada, ids[i], reason)
    }

    tab = ada.open_tab("/review?pile=set_aside")
    expect tab.texts(css("td:nth-child(3)")) == ["Saved by mistake", "Duplicate", "Outcome unknown"]
    tab.click("Reason")
    expect tab.texts(css("td:nth-child(2)")) == ["Expenses", "Payroll", "Facilities"]

    advise(ada, save_path(ann, "HR Services"), :offered("HR Services"))
    expect ann.open_tab("/my-paths?sort=verdict").texts(css("td .badge"))
      == ["Right service", "Set aside", "Set aside", "Set aside", "Waiting"]
  })
}

test "recording the outcome of a path that's set aside ends that" {
  play(() => {
    (editor, bo, ada) = (publish_example(), joined("bo"), invited("ada", :adviser))
    id = save_path(bo, "Facilities")
    tab = ada.open_tab("/paths/{id}")
    set_aside_as(tab, "Outcome unknown")
    for target in [role(:tab, "Set aside"), "bo"] { tab.click(target) }
    choose_service(tab, "Purchasing")
    tab.click("Record outcome")
    expect piles(ada) == [[], [id], []]

    bos_tab = bo.open_tab("/paths/{id}")
    expect bos_tab.is_visible("Wrong service") and not bos_tab.screen().contains("Outcome unknown")
    worst = editor.send(Server.ranking.overview()).questions[0].current
    expect worst.wording.text == "What do you need help with?"
      and (worst.score.misled, worst.score.reached) == (1, 1)

    tab.visit("/paths/{id}")
    expect tab.is_visible(why_wrong_stays) and not tab.is_visible("Set it aside")
  })
}

// The change reaches the server before the press does.
fn press_too_late(tab: BrowserTab, button: Str, change: fn()) {
  tab.set_network(:late_request(5s))
  tab.click(button)
  change()
  tab.set_network(:ok)
  wait(catch_up_time)
}

test "an adviser whose screen is out of date is refused, and shown the path as it now is" {
  play(() => {
    Office { ann, ada, .. } = open_office()
    al = invited("al", :adviser)
    id = save_path(ann, "Payroll")
    tab = ada.open_tab("/paths/{id}")
    tab.type("Reason to set it aside", "Saved by mistake")
    press_too_late(tab, "Set it aside", () => put_aside(al, id))
    expect tab.screen().contains("has changed") and tab.is_visible("Duplicate")
    expect ann.send(Server.paths.one(id)).aside == Reason.duplicate

    // This change is on the screen by the press, but may not have been read.
    put_back(al, id)
    put_aside(al, id, :unknown)
    wait(catch_up_time)
    tab.click("Bring it back")
    expect tab.screen().contains("has changed") and tab.is_visible("Outcome unknown")
    expect piles(al) == [[], [], [id]]

    press_too_late(tab, "Bring it back", () => ann.send(Server.paths.withdraw(id)))
    expect tab.screen().contains("That path has been withdrawn") and piles(al) == [[], [], []]
  })
}

test "Review's three tabs, and a path that's set aside, fit a phone" {
  set_time_limit(2m)
  play(() => {
    _ = publish_example()
    ada = invited("ada", :adviser)
    id = save_path(joined("annabel"), "Payroll", "My train ticket, and the hotel bill from May")
    put_aside(ada, id, :mistake)
    tab = ada.open_tab("/review?pile=set_aside")
    for width in [390, 320] {
      tab.resize(width, 800)
      boxes = tab.bounding_boxes(role(:tab))
      expect boxes.size == 3 and not tab.overflows_horizontally(css("html"))
      expect boxes.all(it => it.x >= 0.0 and it.x + it.width <= F64(width) and it.y == boxes[0].y)
    }

    tab.click("annabel")
    expect tab.is_visible("Saved by mistake") and not tab.overflows_horizontally(css("html"))
  })
}

// A search finds the path by its note, and not by its reason.
fn set_aside_and_search(adviser: TestClient, id: Str) {
  put_aside(adviser, id, :duplicate)
  expect piles(adviser, "hotel") == [[], [], [id]] and piles(adviser, "duplicate") == [[], [], []]
}

test "a colleague's setting a path aside doesn't stop a correction to its outcome" {
  play(() => {
    Office { admin: editor, ann, ada } = open_office()
    (al, id) = (invited("al", :adviser), save_path(ann, "Payroll", "Hotel bill"))
    advise(ada, id, :offered("Payroll"))
    tab = ada.open_tab("/paths/{id}")
    tab.click("Correct the outcome")
    choose_service(tab, "Expenses")

    has_caught_up = each(true, false)
    if has_caught_up {
      set_aside_and_search(al, id)
      wait(catch_up_time)
      expect tab.is_visible("Bring it back")
      tab.click("Record outcome")
    } else {
      press_too_late(tab, "Record outcome", () => set_aside_and_search(al, id))
    }

    expect tab.address() == "/review" and piles(ada) == [[], [id], []]
    worst = editor.send(Server.ranking.overview()).questions[0].current
    expect (worst.wording.text, worst.score.misled, worst.score.reached) == (pay_question, 1, 1)
  })
}
