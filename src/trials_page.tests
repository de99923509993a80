// Scenes in which editors run trials on the page. Each figure was worked out by hand.
import test_tabs { css }
import server/scenarios
import ./main { play }
import ./practice { begin_trial, course, make_try, pay_question, salary_question }
import ./ranking_page { bar_lengths }
import ./situations { hotel, share }
import ./trials { start_trial }

with scenarios, test_tabs

test "a trial shows its scores and its own ranking, and the real one doesn't move" {
  set_time_limit(2m)
  play(() => {
    cast = begin_trial()
    cast.make_seven_tries()
    tab = cast.editor.open_tab("/")
    for target in ["Trials", "Trial 1"] { tab.click(target) }
    expect tab.texts(css("td")) == [hotel, "Expenses", "1 of 4", course, "Budget Office", "1 of 3"]
    expect tab.texts(css(".wording"))[..3]
      == [salary_question, "Has the money been spent?", "What do you need help with?"]
    expect tab.texts(css(".rank")) == ["1", "2", "2", "–", "–", "–", "–"]
    expect tab.texts(css(".score strong")) == ["2", "1", "1"]
    expect tab.texts(css(".score small"))[..4]
      == ["40% of 5 people", "33% of 3 people", "20% of 5 people", "No tries yet"]
    expect bar_lengths(tab) == [40, 33, 20]
    expect tab.texts(css(".turn"))[0] == "2 people answered “Yes” but needed “No”"

    tab.click("Ranking")
    expect tab.texts(css(".stats dd"))[0] == "2"
    expect tab.texts(css(".wording"))[..2] == [pay_question, "What do you need help with?"]
    expect tab.texts(css(".score small"))[..2] == ["100% of 1 person", "50% of 2 people"]
    expect bar_lengths(tab) == [100, 50]
  })
}

test "a trial lists all of a question's wrong turns, and makes sense with no situations" {
  play(() => {
    cast = begin_trial()
    for (employee, service) in [
      (cast.b, "Facilities"),
      (cast.c, "Purchasing"),
      (cast.d, "Facilities"),
    ] {
      make_try(employee, hotel, service)
    }

    tab = cast.adviser.open_tab("/trials/1")
    expect tab.texts(css(".turn")) == [
      "2 people answered “The building” but needed “Money”",
      "1 person answered “Equipment or access” but needed “Money”",
    ]
    expect tab.is_visible("Open") and not tab.is_visible("Close the trial")

    share(cast.a, cast.hotel_path, false)
    share(cast.b, cast.course_path, false)
    tab.reload()
    expect tab.is_visible("None of its situations is shared any more.")
      and tab.count(css(".turn")) == 0
  })
}

test "an editor closes a trial, which stays in the list, where the newest is first" {
  play(() => {
    cast = begin_trial()
    cast.make_seven_tries()
    tab = cast.editor.open_tab("/trials/1")
    for target in ["Close the trial", "Close for good"] { tab.click(target) }
    expect tab.is_visible("Closed")
      and tab.is_visible("1 of 4")
      and not tab.is_visible("Close the trial")
    _ = start_trial(cast.editor, [course])
    tab.click("Trials")
    expect tab.texts(css("td"))
      == ["Trial 2", "Open", "Mar 1, 2027", "1", "0", "Trial 1", "Closed", "Mar 1, 2027", "2", "7"]
    expect not cast.c.open_tab("/").is_visible("Trials")
  })
}
