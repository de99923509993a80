// Scenes in which people share their situations, and editors read them.
import test_tabs { css }
import server/scenarios { wait }
import ./account { joined }
import ./drafting { publish_example }
import ./main { play }
import ./outcomes { advise }
import ./paths { save_path }
import ./people { invited }
import ./situations { hotel, situation_on }

with scenarios, test_tabs

test "the link counts what awaits an answer, and the owner can change their mind" {
  play(() => {
    (_, ann, (ada, _)) = (publish_example(), joined("ann"), invited("ada", :adviser))
    id = save_path(ann, "Payroll")
    advise(ada, id, "Expenses", hotel)
    advise(ada, save_path(ann, "Payroll"), "Expenses", "A taxi")
    advise(ada, save_path(ann, "Payroll"), "Expenses")
    tab = ann.open_tab("/")
    tab.click("My paths (2)")
    expect tab.texts(css(".awaited a")) == [hotel, "A taxi"]
    for target in ["A taxi", "Decline", "My paths (1)", hotel] { tab.click(target) }
    expect tab.screen().contains("Editors, admins and advisers read these words")
      and tab.screen().contains("Other employees may be shown these words alone")

    for (button, state) in [
      ("Share it", "Shared"), ("Stop sharing", "Not shared"), ("Share it", "Shared"),
    ] {
      // Each takes the last one's place, and mustn't be undone by the next.
      tab.double_click(button)
      expect tab.texts(css(".situation-card .badge")) == [state] and tab.is_visible("My paths")
    }

    advisers_tab = ada.open_tab("/paths/{id}")
    expect advisers_tab.is_visible("Shared") and not advisers_tab.is_visible("Stop sharing")
  })
}

test "sharing is refused if the words change on screen, and the new ones are shown" {
  play(() => {
    (_, ann, (ada, _)) = (publish_example(), joined("ann"), invited("ada", :adviser))
    id = save_path(ann, "Payroll")
    advise(ada, id, "Expenses", hotel)
    tab = ann.open_tab("/paths/{id}")
    advise(ada, id, "Expenses", "I paid for a taxi.")
    wait(each(0s, 15s))
    tab.click("Share it")
    wait(15s)
    expect tab.screen().contains("has changed") and tab.is_visible("I paid for a taxi.")
    expect situation_on(ann, id).consent is :awaited
    tab.click("Share it")
    wait(15s)
    expect situation_on(ann, id).consent is :given
  })
}
