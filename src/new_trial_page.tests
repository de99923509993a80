// Scenes in which an editor looks through the shared situations, and picks some for a trial.
import random
import test_tabs { BrowserTab, css }
import server/scenarios { TestClient, wait }
import ./main { play }
import ./scenes/advice { share, share_new }
import ./scenes/office { Office, open_office }
import ./scenes/screens { catch_up_time, checkbox }
import ./trials

with scenarios, test_tabs

fn search(tab: BrowserTab, text: Str) {
  tab.type("Search", text)
  wait(1s)
}

fn toggle_filter(tab: BrowserTab, service: Str) {
  tab.click(css("button:not(th button)", showing: "Needed"))
  tab.click(css("label", showing: service))
  tab.press("escape")
}

fn listed(tab: BrowserTab) -> List<Text> { tab.texts(css("td:nth-child(2) .wrapped")) }

fn says_picked(tab: BrowserTab, count: Int) -> Bool { tab.is_visible("{count} picked in all") }

fn started_with(tab: BrowserTab, editor: TestClient) -> List<Text> {
  tab.click("Start the trial")
  editor.send(Server.trials.report(1)).situations.map(it => it.words)
}

test "ticks last through a search or a filter, unless their situation stops being shared" {
  (is_filter, is_cleared, is_lamp_shared) =
    (each(false, true), each(false, true), each(true, false))
  play(() => {
    Office { admin: editor, ann, ada } = open_office()
    _ = share_new(ann, ada, "Payroll", :offered("Expenses"), "A hotel")
    lamp = share_new(ann, ada, "Payroll", :offered("Facilities"), "B lamp")
    _ = share_new(ann, ada, "Payroll", :offered("Purchasing"), "C mouse")
    tab = editor.open_tab("/trials/new")
    for words in ["A hotel", "B lamp"] { tab.click(checkbox(words)) }
    if is_filter { toggle_filter(tab, "Purchasing") } else { search(tab, "mouse") }
    expect listed(tab) == ["C mouse"]
    tab.click(checkbox("C mouse"))

    var picked: List<Text> = ["A hotel", "B lamp", "C mouse"]
    if not is_lamp_shared {
      share(ann, lamp, false)
      wait(catch_up_time)
      _ = picked.remove(1)
    }

    if is_cleared {
      if is_filter { toggle_filter(tab, "Purchasing") } else { search(tab, "") }
      expect listed(tab) == picked and picked.all(it => tab.is_checked(checkbox(it)))
    }

    is_counted = says_picked(tab, picked.size)
    expect started_with(tab, editor) == picked
    expect is_counted
  })
}

const services: List<Text> = ["Expenses", "Facilities", "Purchasing"]

// There are enough situations for two pages.
test "a trial starts with just the ticked situations that are still shared, or is refused" {
  set_time_limit(5m)
  seed = u64(each(0..12))
  play(() => {
    Office { admin: editor, ann, ada } = open_office()
    all = List.filled_by(28, i => Text("Case {i.zero_pad(2)}"))
    paths = List.filled_by(
      all.size,
      i => share_new(ann, ada, "Payroll", :offered(services[i % 3]), all[i]),
    )
    tab = editor.open_tab("/trials/new")
    var dice = random.new(seed), ticked = Set<Text>()
    for _ in 0..40 {
      rows = listed(tab)
      row = rows.get(dice.below(max(rows.size, 1)))
      match dice.below(10) {
        0..=3 => if row is some(words) {
          tab.click(checkbox(words))
          if not ticked.add(words) { _ = ticked.swap_remove(words) }
        }
        4 | 5 => search(tab, ["", "", "1", "Case 2", "none"][dice.below(5)])
        6 => toggle_filter(tab, "Facilities")
        7 => if not rows.is_empty() { tab.click(css("th button", showing: "Needed")) }
        8 => if ["Next page", "Previous page"].first_where(it => can_press(tab, it))
            is some(button) {
          tab.click(button)
        }
        9 if dice.below(3) == 0 and not rows.is_empty() => {
          tab.click(css("th input"))
          were_all_ticked = rows.all(it => ticked.has(it))
          for words in rows {
            if were_all_ticked { _ = ticked.swap_remove(words) } else { _ = ticked.add(words) }
          }
        }
        else => {
          // Sharing it again doesn't bring its tick back.
          i = all.find_where(it => ticked.has(it)) else 0
          for is_shared in [false, true] { share(ann, paths[i], is_shared) }
          _ = ticked.swap_remove(all[i])
          wait(catch_up_time)
        }
      }

      for words in listed(tab) { expect tab.is_checked(checkbox(words)) == ticked.has(words) }
      expect says_picked(tab, ticked.size)
    }

    if 1 <= ticked.size <= 10 {
      expect started_with(tab, editor) == all.filter(it => ticked.has(it))
    } else {
      tab.click("Start the trial")
      expect editor.send(Server.trials.list()).is_empty()
    }
  })
}

fn can_press(tab: BrowserTab, button: Str) -> Bool {
  tab.is_visible(button) and tab.is_enabled(button)
}

test "the header's checkbox only affects the rows in sight, and an empty search says so" {
  play(() => {
    Office { admin: editor, ann, ada } = open_office()
    for i, words in ["A hotel", "B mouse", "C lamp", "D mouse"] {
      _ = share_new(ann, ada, "Payroll", :offered(services[i % 3]), words)
    }

    tab = editor.open_tab("/trials/new")
    tab.click(checkbox("A hotel"))
    search(tab, "mouse")
    tab.click(css("th button", showing: "Needed"))
    expect listed(tab) == ["D mouse", "B mouse"]
    for count in [3, 1, 3] {
      tab.click(css("th input"))
      expect says_picked(tab, count)
    }

    search(tab, "taxi")
    expect tab.is_visible("No results") and says_picked(tab, 3)
    expect started_with(tab, editor) == ["A hotel", "B mouse", "D mouse"]
  })
}
