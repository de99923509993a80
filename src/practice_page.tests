// Scenes in which employees take part in a trial on the page.
import test_tabs { css }
import server/scenarios { wait }
import ./main { play }
import ./scenes/advice { hotel, share }
import ./scenes/guides { publish_draft, reword_draft, salary_question }
import ./scenes/screens { catch_up_time }
import ./scenes/trial_runs { begin_trial, course, make_try }
import ./trials

with scenarios, test_tabs

test "an employee is invited, answers with the situation in view, goes back and confirms" {
  play(() => {
    cast = begin_trial()
    tab = cast.c.open_tab("/")
    expect tab.screen().contains("You have 2 practice situations to try.")
    tab.click("Take part")
    expect tab.texts(css(".prompts q")) == [hotel, course]
    for target in ["Try “{hotel}”", "Money", "No", "Change “No”", "No", "Not yet"] {
      tab.click(target)
      expect tab.texts(css(".brief .badge, .brief q")) == ["Practice", hotel]
    }

    tab.back()
    tab.click("Start again")
    tab.click("Money")
    expect tab.texts(css("h1")) == [salary_question]
    tab.click("Yes")
    expect tab.texts(css(".service .eyebrow, .service h2")) == ["Practice result", "Payroll"]
    tab.set_network(each(:ok, :lost_reply(1)))
    tab.click("Confirm this service")
    wait(45s)
    expect tab.texts(css(".prompts q")) == [course] and not tab.screen().contains("already")

    for target in ["Guide", "Take part", "Try “{course}”", "The building", "Confirm this service"] {
      tab.click(target)
    }

    expect tab.is_visible("You have no situations left to try.")
    tab.click("Go to the real guide")
    expect not tab.is_visible("Take part")
  })
}

test "only the guide's first page invites, and only employees with a situation left" {
  play(() => {
    cast = begin_trial()
    make_try(cast.a, course, "Payroll")
    for other in [cast.a, cast.adviser, cast.editor] {
      expect not other.open_tab("/").is_visible("Take part")
    }

    tab = cast.b.open_tab("/")
    expect tab.screen().contains("You have 1 practice situation to try.")
    tab.click("Money")
    expect not tab.is_visible("Take part")
    expect cast.editor.open_tab("/practice/1").screen().contains("Only employees take part")
  })
}

test "someone partway through keeps the trial's words, and is told when it closes" {
  play(() => {
    cast = begin_trial()
    tab = cast.d.open_tab("/practice/1")
    reword_draft(cast.editor, salary_question, "Is it about wages?")
    publish_draft(cast.editor)
    wait(catch_up_time)
    for target in ["Try “{course}”", "Money"] { tab.click(target) }
    expect tab.texts(css("h1")) == [salary_question]
    tab.click("Yes")

    // Their confirmation may already be on its way.
    if each(false, true) {
      tab.set_network(:late_request(5s))
      tab.click("Confirm this service")
    }

    cast.editor.send(Server.trials.close(1))
    wait(30s)
    expect tab.texts(css("h1")) == ["This trial has been closed."]
    expect not tab.screen().contains("has been counted") and not tab.screen().contains(course)
  })
}

test "a situation that stops being shared leaves the screen of someone who is trying it" {
  play(() => {
    cast = begin_trial()
    tab = cast.c.open_tab("/practice/1")
    tab.click("Try “{hotel}”")
    share(cast.a, cast.hotel_path, false)
    wait(catch_up_time)
    expect tab.texts(css("q")) == [course] and tab.screen().contains("no longer in the trial")
  })
}
