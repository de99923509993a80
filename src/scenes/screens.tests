// Steps on the page that several files' scenes take.
import test_tabs { BrowserTab, css, in_row }

// An open tab learns of other people's changes a little after they're saved, and no step waits for
// that. This is ample for it, and for a request that a scene has held back to be answered.
pub const catch_up_time = 15s

pub fn choose_service(tab: BrowserTab, search: Str) {
  tab.click("Another service in the guide")
  tab.type("Service needed", search)
  tab.press_in("Service needed", "enter")
}

pub const situation_field = "Situation (optional)"

// The checkbox in the row that has these words.
pub fn checkbox(words: Str) -> Text { in_row(words, css("input")) }

// Measures each bar, as a percentage of its track.
pub fn bar_lengths(tab: BrowserTab) -> List<Int> {
  (bars, tracks) = (tab.bounding_boxes(css(".bar")), tab.bounding_boxes(css(".track")))
  List.filled_by(
    bars.size,
    i => (100.0 * bars[i].width / tracks[i].width).round().to_int() else panic("it has no track"),
  )
}
