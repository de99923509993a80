// Scenes in which editors run trials on the page. Each figure was worked out by hand.
import test_tabs { css }
import server/scenarios { TestClient, wait }
import ./main { play }
import ./scenes/accounts { invited, joined }
import ./scenes/advice { advise, hotel, save_path, share, share_new, situation_on }
import ./scenes/guides { junction_of, pay_question, publish_example, reword_draft, salary_question }
import ./scenes/office { Office, open_office }
import ./scenes/screens { bar_lengths, catch_up_time, checkbox }
import ./scenes/trial_runs { begin_trial, course, make_try, start_trial }

with scenarios, test_tabs

test "a trial shows its scores and its own ranking, and the real one doesn't move" {
  set_time_limit(2m)
  play(() => {
    cast = begin_trial()
    cast.make_seven_tries()
    tab = cast.editor.open_tab("/")
    for target in ["Trials", "Trial 1"] { tab.click(target) }
    expect tab.texts(css("td")) == [hotel, "Expenses", "1 of 4", course, "Budget Office", "1 of 3"]
    expect tab.texts(css(".wording"))[..3]
      == [salary_question, "Has the money been spent?", "What do you need help with?"]
    expect tab.texts(css(".rank")) == ["1", "2", "2", "–", "–", "–", "–"]
    expect tab.texts(css(".score strong")) == ["2", "1", "1"]
    expect tab.texts(css(".score small"))[..4]
      == ["40% of 5 people", "33% of 3 people", "20% of 5 people", "No tries yet"]
    expect bar_lengths(tab) == [40, 33, 20]
    expect tab.texts(css(".turn"))[0] == "2 people answered “Yes” but needed “No”"

    tab.click("Ranking")
    expect tab.texts(css(".stats dd"))[0] == "2"
    expect tab.texts(css(".wording"))[..2] == [pay_question, "What do you need help with?"]
    expect tab.texts(css(".score small"))[..2] == ["100% of 1 person", "50% of 2 people"]
    expect bar_lengths(tab) == [100, 50]
  })
}

test "a trial lists all of a question's wrong turns, and makes sense with no situations" {
  play(() => {
    cast = begin_trial()
    for (employee, service) in [
      (cast.b, "Facilities"),
      (cast.c, "Purchasing"),
      (cast.d, "Facilities"),
    ] {
      make_try(employee, hotel, service)
    }

    tab = cast.adviser.open_tab("/trials/1")
    expect tab.texts(css(".turn")) == [
      "2 people answered “The building” but needed “Money”",
      "1 person answered “Equipment or access” but needed “Money”",
    ]
    expect tab.is_visible("Open") and not tab.is_visible("Close the trial")

    share(cast.a, cast.hotel_path, false)
    share(cast.b, cast.course_path, false)
    tab.reload()
    expect tab.is_visible("None of its situations is shared any more.")
      and tab.count(css(".turn")) == 0
  })
}

test "an editor closes a trial, which stays in the list, where the newest is first" {
  play(() => {
    cast = begin_trial()
    cast.make_seven_tries()
    tab = cast.editor.open_tab("/trials/1")
    for target in ["Close the trial", "Close for good"] { tab.click(target) }
    expect tab.is_visible("Closed")
      and tab.is_visible("1 of 4")
      and not tab.is_visible("Close the trial")
    _ = start_trial(cast.editor, [course])
    tab.click("Trials")
    expect tab.texts(css("td"))
      == ["Trial 2", "Open", "Mar 1, 2027", "1", "0", "Trial 1", "Closed", "Mar 1, 2027", "2", "7"]
    expect not cast.c.open_tab("/").is_visible("Trials")
  })
}

test "an editor picks situations and starts a trial, and is told why if it's refused" {
  play(() => {
    Office { admin: editor, ann, ada } = open_office()
    tab = editor.open_tab("/trials")
    expect tab.is_visible("No trial has been started yet.")
    expect not ada.open_tab("/trials").is_visible("Start a trial")
    tab.click("Start a trial")
    expect tab.is_visible("Nobody is sharing a situation yet.")
    tab.click("Start the trial")
    expect tab.is_visible("Pick 1 to 10 different situations.")

    _ = (
      share_new(ann, ada, "Payroll", :missing("Legal"), "My will"),
      share_new(ann, ada, "Payroll", :offered("Expenses"), hotel),
    )
    taxi = share_new(ann, ada, "Payroll", :offered("Expenses"), "a taxi")
    wait(catch_up_time)
    expect tab.texts(css(".wrapped"))
      == ["a taxi", "Expenses", hotel, "Expenses", "My will", "Legal"]
    for words in ["a taxi", hotel, "My will"] { tab.click(checkbox(words)) }
    tab.click("Start the trial")
    expect tab.screen().contains("No answer in the draft leads to Legal")

    tab.click(checkbox("My will"))
    share(ann, taxi, false)
    reword_draft(editor, pay_question, salary_question)
    wait(catch_up_time)
    tab.click("Start the trial")
    expect tab.screen().contains("has changed") and tab.screen().contains("unpublished changes")
    tab.click("Start the trial")
    expect tab.texts(css("h1, td")) == ["Trial 1", hotel, "Expenses", "0 of 0"]
    tab.click("Trials")
    expect not tab.is_visible("Start a trial")
  })
}

test "every screen with situations or trials fits a phone, even with the longest words" {
  set_time_limit(3m)
  play(() => {
    Office { admin, ann, ada } = open_office()
    bo = joined("bo")
    longest = ["W".repeat(300), "A word ".repeat(42) + "more"]
    ids = longest.map(words => share_new(ann, ada, "Payroll", :offered("Expenses"), words))
    _ = share_new(ann, ada, "Payroll", :missing("Legal"), "M".repeat(300))
    advise(ada, save_path(ann, "Payroll"), :offered("Expenses"), longest[0])
    _ = start_trial(admin, longest)
    pay = junction_of(admin, pay_question)
    trying: Text = "/practice/1?situation={situation_on(ann, ids[0]).id}"
    visits: List<(TestClient, List<Text>)> = [
      (ann, ["/my-paths", "/paths/{ids[0]}"]),
      (bo, ["/", "/practice/1", trying, "{trying}&answers=3"]),
      (
        admin,
        [
          "/ranking",
          "/ranking/{pay.question_id}",
          "/editor?place={pay.place.id}",
          "/trials",
          "/trials/new",
          "/trials/1",
        ],
      ),
      (ada, ["/paths/{ids[0]}"]),
    ]
    for (person, addresses) in visits {
      tab = person.open_tab("/")
      tab.resize(360, 740)
      for address in addresses {
        tab.visit(address)
        if tab.is_visible("Correct the outcome") { tab.click("Correct the outcome") }
        for part in ["html", ".shell > header > nav", "main"] {
          expect not tab.overflows_horizontally(css(part))
        }

        expect not tab.is_visible("Go to the guide")  // That's the error page.
      }
    }
  })
}

test "an admin's six links fit the bar at any width" {
  set_time_limit(2m)
  play(() => {
    (admin, ada) = (publish_example(), invited("ada", :adviser))
    advise(ada, save_path(admin, "Payroll"), :offered("Expenses"), hotel)
    tab = admin.open_tab("/trials")
    for width in [320, 740, 768, 769, 860, 1000, 1152, 1280] {
      tab.resize(width, 700)
      expect tab.is_visible("My paths (1)")
        and not tab.overflows_horizontally(css(".shell > header > nav"))
    }
  })
}
