// Scenes in which editors use the page.
import calls { Edit }
import test_tabs { BrowserTab, css }
import server/scenarios { wait }
import ../share/outline
import ../share/tree { Service }
import ./drafting
import ./main { play }
import ./scenes/accounts { invited, signed_in }
import ./scenes/guides { junction_of, publish_example, reword_draft }
import ./scenes/screens { catch_up_time }

with scenarios, test_tabs

fn tree_lines(tab: BrowserTab) -> List<Text> { tab.texts(css(".tree-line")) }

fn select(tab: BrowserTab, line: Str) { tab.click(css(".tree-line", text: line)) }

fn add_service(tab: BrowserTab, answer: Str, name: Str) {
  select(tab, "{answer} → Open end")
  tab.type("Service", name)
  tab.click("Add service")
}

// Returns the tab of an editor who has written one question, and led its first answer to Payroll.
fn begin_guide() -> BrowserTab {
  tab = invited("ed", :editor).open_tab("/")
  tab.click("Write the guide")
  tab.type("Question", "Is it about pay?")
  tab.type("Answer 1", "Yes")
  tab.type("Answer 2", "No")
  tab.click("Add question")
  add_service(tab, "Yes", "Payroll")
  tab
}

test "an editor builds a tree, and can't end two branches at one service" {
  play(() => {
    tab = begin_guide()
    add_service(tab, "No", "payroll")
    expect tab.is_visible("Another branch already ends at payroll. Each needs a different service.")
    tab.type("Service", "Reception")
    tab.click("Add service")
    tab.type("Service", "Front Desk")
    tab.click("Save service")
    expect tree_lines(tab) == ["Is it about pay?", "Yes → Payroll", "No → Front Desk"]
  })
}

test "an editor adds, reorders and removes answers, but not one that leads somewhere" {
  play(() => {
    tab = begin_guide()
    select(tab, "Is it about pay?")
    tab.click("Add an answer")
    tab.type("Answer 3", "Not sure")
    tab.click("Remove answer 2")
    tab.press_in(css(".answer-rows li:first-child button:first-child"), "space")
    tab.press("down")
    tab.press("space")
    tab.click("Save question")
    expect tree_lines(tab) == ["Is it about pay?", "Not sure → Open end", "Yes → Payroll"]

    tab.click("Add an answer")
    tab.type("Answer 3", "No")
    tab.click("Remove answer 2")
    tab.click("Save question")
    expect tab.is_visible("“Yes” still leads somewhere. Move or remove that first.")
  })
}

test "one editor's rewording doesn't overwrite another's unasked" {
  play(() => {
    admin = publish_example()
    (first, second) = (admin.open_tab("/editor"), invited("ed", :editor).open_tab("/editor"))
    first.type("Question", "What's wrong?")
    second.type("Question", "What's it about?")
    first.click("Save question")
    second.click("Save question")
    expect second.screen().contains("This changed to “What's wrong?” while you were editing")
    expect junction_of(admin, "What's wrong?").place.id == "start"
  })
}

test "an editor fills the last open end, checks the changes and publishes" {
  play(() => {
    tab = begin_guide()
    expect not tab.is_visible("Review and publish")
    tab.click("Fill 1 open end")
    tab.type("Service", "Reception")
    tab.click("Add service")
    tab.click("Review and publish")
    expect tab.texts(css(".changes li"))
      == ["Adds “Is it about pay?”", "Adds Payroll", "Adds Reception"]
    tab.click("Publish")
    expect tab.is_visible("Edition 1 is live")
  })
}

fn rearrange(tab: BrowserTab, how: Str) {
  tab.click("Rearrange")
  tab.click(how)
}

test "an editor inserts a question, skips it, moves a service and removes it" {
  play(() => {
    tab = begin_guide()
    rearrange(tab, "Ask a question before this…")
    tab.type("Question", "Is it salary?")
    tab.type("Answer 1", "Salary")
    tab.type("Answer 2", "Other")
    tab.click("Add question")
    expect tree_lines(tab)[1..4] == ["Yes → Is it salary?", "Salary → Payroll", "Other → Open end"]
    rearrange(tab, "Skip this question")
    rearrange(tab, "Move to an open end")
    tab.click("Is it about pay? → No")
    expect tree_lines(tab) == ["Is it about pay?", "Yes → Open end", "No → Payroll"]
    select(tab, "No → Payroll")
    rearrange(tab, "Remove…")
    tab.click("Remove")
    expect tab.is_visible("Fill 2 open ends")
  })
}

test "discarding the draft brings back the published guide" {
  play(() => {
    tab = publish_example().open_tab("/editor")
    published = tree_lines(tab)
    rearrange(tab, "Remove…")
    expect tab.screen().contains("That takes out 7 questions and 11 services.")
    tab.click("Remove")
    tab.click("Discard")
    tab.click("Discard changes")
    expect tree_lines(tab) == published and tab.is_visible("Edition 1 is live")
  })
}

test "Publish is stopped once if another editor changes the draft during the review" {
  play(() => {
    (admin, ed) = (publish_example(), invited("ed", :editor))
    reword_draft(ed, "Is it personal?", "Is it sensitive?")
    tab = ed.open_tab("/editor")
    tab.click("Review and publish")
    expect tab.screen().contains("A fresh count starts for 1 reworded question.")
    reword_draft(admin, "Is something broken?", "Is anything broken?")
    wait(catch_up_time)
    tab.click("Publish")
    expect tab.screen().contains("2 reworded questions") and tab.screen().contains("has changed")
    tab.click("Publish")
    expect tab.is_visible("Edition 2 is live")
  })
}

test "what's typed for one question stays with it while the editor looks at another" {
  play(() => {
    tab = invited("ed", :editor).open_tab("/editor")
    tab.click("Start from an example")
    tab.type("Question", "What's wrong?")
    select(tab, "My job or my team → Is it personal?")
    expect tab.value("Question") == "Is it personal?"
    select(tab, "What do you need help with?")
    expect tab.value("Question") == "What's wrong?"
  })
}

test "what's typed for a service that's removed isn't given to the next one there" {
  play(() => {
    tab = begin_guide()
    tab.type("How to reach it", "Room 301")
    rearrange(tab, "Remove…")
    tab.click("Remove")
    add_service(tab, "Yes", "Legal")
    expect tab.value("How to reach it") == ""
  })
}

test "what's typed for a service stays with it when it's moved, by either means" {
  play(() => {
    tab = begin_guide()
    tab.type("Service", "Wages")
    tab.click("Save service")
    tab.type("How to reach it", "Room 301")
    if each(true, false) {
      rearrange(tab, "Move to an open end")
      tab.click("Is it about pay? → No")
      select(tab, "No → Wages")
    } else {
      rearrange(tab, "Ask a question before this…")
      tab.type("Question", "Is it salary?")
      tab.type("Answer 1", "Salary")
      tab.type("Answer 2", "Other")
      tab.click("Add question")
      select(tab, "Salary → Wages")
    }

    expect tab.value("How to reach it") == "Room 301"
    tab.click("Save service")
    expect not tab.screen().contains("hasn't been saved")
  })
}

test "what's typed for a service can still be read when another editor renames it" {
  play(() => {
    (tab, admin) = (begin_guide(), signed_in("admin"))
    tab.type("How to reach it", "Room 301")
    place = outline.place_id(junction_of(admin, "Is it about pay?").question_id, 0)
    renaming = Edit.of(Service { name: "Payroll" }, Service { name: "Wages" })
    _ = admin.send(Server.drafting.change_service(place, renaming))
    wait(catch_up_time)
    expect tree_lines(tab)[1] == "Yes → Wages" and tab.screen().contains("Room 301")
  })
}

type Change = swap | swap_and_hint | reorder | retype

test "the review lists swapped branches, but not answers that are only reordered or reworded" {
  change = Change.all[each(0..4)]
  play(() => {
    tab = publish_example().open_tab("/editor")
    select(tab, "My job or my team → Is it personal?")
    if change is :retype {
      tab.type("Answer 1", "Yes, it is")
    } else {
      tab.press_in(css(".answer-rows li:first-child button:first-child"), "space")
      for key in ["down", "space"] { tab.press(key) }
    }

    is_swapped = change is :swap | :swap_and_hint
    if is_swapped {
      tab.type("Answer 1", "Yes")
      tab.type("Answer 2", "No")
    }

    if change is :swap_and_hint { tab.type("Hint (optional)", "Such as a complaint") }
    for target in ["Save question", "Review and publish"] { tab.click(target) }
    expect tab.texts(css(".changes li")).join(", ")
      == if is_swapped { "Moves HR Services, Moves Employee Relations" } else { "" }
    expect tab.screen().contains("A fresh count") == (change is not :swap)
    expect tab.screen().contains("for 1 reworded question.") == (change is not :swap)
  })
}
