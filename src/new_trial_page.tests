// Scenes in which an editor looks through the shared situations, and picks some for a trial.
import test_tabs { BrowserTab, css, in_row }
import server/scenarios { TestClient, wait }
import ./account { joined }
import ./drafting { publish_example }
import ./main { play }
import ./people { invited }
import ./situations { share, share_new }
import ./trials

with scenarios, test_tabs

fn checkbox(words: Str) -> Text { in_row(words, css("input")) }

fn search(tab: BrowserTab, text: Str) {
  tab.type("Search", text)
  wait(1s)
}

fn toggle_filter(tab: BrowserTab, service: Str) {
  tab.click(css(".data-table-toolbar button", showing: "Needed"))
  tab.click(css("label", showing: service))
  tab.press("escape")
}

fn listed(tab: BrowserTab) -> List<Text> { tab.texts(css("td:nth-child(2) .wrapped")) }

fn says_picked(tab: BrowserTab, count: Int) -> Bool { tab.is_visible("{count} picked in all") }

fn started_with(tab: BrowserTab, editor: TestClient) -> List<Text> {
  tab.click("Start the trial")
  editor.send(Server.trials.report(1)).situations.map(it => it.words)
}

test "ticks last through a search or a filter, unless their situation stops being shared" {
  (is_filter, is_cleared, is_lamp_shared) =
    (each(false, true), each(false, true), each(true, false))
  play(() => {
    (editor, ann, _) = (publish_example(), joined("ann"), invited("ada", :adviser))
    _ = share_new(ann, "Payroll", "Expenses", "A hotel")
    lamp = share_new(ann, "Payroll", "Facilities", "B lamp")
    _ = share_new(ann, "Payroll", "Purchasing", "C mouse")
    tab = editor.open_tab("/trials/new")
    for words in ["A hotel", "B lamp"] { tab.click(checkbox(words)) }
    if is_filter { toggle_filter(tab, "Purchasing") } else { search(tab, "mouse") }
    expect listed(tab) == ["C mouse"]
    tab.click(checkbox("C mouse"))

    var picked: List<Text> = ["A hotel", "B lamp", "C mouse"]
    if not is_lamp_shared {
      share(ann, lamp, false)
      wait(15s)
      _ = picked.remove(1)
    }

    if is_cleared {
      if is_filter { toggle_filter(tab, "Purchasing") } else { search(tab, "") }
      expect listed(tab) == picked and picked.all(it => tab.is_checked(checkbox(it)))
    }

    is_counted = says_picked(tab, picked.size)
    expect started_with(tab, editor) == picked
    expect is_counted
  })
}
