// Scenes in which editors use the page.
import test_tabs { BrowserTab, css }
import server/scenarios
import ./drafting { junction_of, publish_example }
import ./main { play }
import ./people { invited }

with scenarios, test_tabs

fn tree_lines(tab: BrowserTab) -> List<Text> { tab.texts(css(".tree-line")) }

fn select(tab: BrowserTab, line: Str) { tab.click(css(".tree-line", text: line)) }

fn add_service(tab: BrowserTab, answer: Str, name: Str) {
  select(tab, "{answer} → Open end")
  tab.type("Service", name)
  tab.click("Add service")
}

// Returns the tab of an editor who has written one question, and led its first answer to Payroll.
fn begin_guide() -> BrowserTab {
  tab = invited("ed", :editor).0.open_tab("/editor")
  tab.type("Question", "Is it about pay?")
  tab.type("Answer 1", "Yes")
  tab.type("Answer 2", "No")
  tab.click("Add question")
  add_service(tab, "Yes", "Payroll")
  tab
}

test "an editor builds a tree, and can't end two branches at one service" {
  play(() => {
    tab = begin_guide()
    add_service(tab, "No", "payroll")
    expect tab.is_visible("Another branch already ends at payroll. Each needs a different service.")
    tab.type("Service", "Reception")
    tab.click("Add service")
    tab.type("Service", "Front Desk")
    tab.click("Save service")
    expect tree_lines(tab) == ["Is it about pay?", "Yes → Payroll", "No → Front Desk"]
  })
}

test "an editor adds, reorders and removes answers, but not one that leads somewhere" {
  play(() => {
    tab = begin_guide()
    select(tab, "Is it about pay?")
    tab.click("Add an answer")
    tab.type("Answer 3", "Not sure")
    tab.click("Remove answer 2")
    tab.press_in(css(".answer-rows li:first-child button:first-child"), "space")
    tab.press("down")
    tab.press("space")
    tab.click("Save question")
    expect tree_lines(tab) == ["Is it about pay?", "Not sure → Open end", "Yes → Payroll"]

    tab.click("Add an answer")
    tab.type("Answer 3", "No")
    tab.click("Remove answer 2")
    tab.click("Save question")
    expect tab.is_visible("“Yes” still leads somewhere. Move or remove that first.")
  })
}

test "one editor's rewording doesn't overwrite another's unasked" {
  play(() => {
    admin = publish_example()
    (first, second) = (admin.open_tab("/editor"), invited("ed", :editor).0.open_tab("/editor"))
    first.type("Question", "What's wrong?")
    second.type("Question", "What's it about?")
    first.click("Save question")
    second.click("Save question")
    expect second.screen().contains("This changed to “What's wrong?” while you were editing")
    expect junction_of(admin, "What's wrong?").place.id == "start"
  })
}
