import test_tabs { css }
import server/scenarios { anonymous, wait }
import ./main { play }
import ./scenes/accounts { joined }
import ./scenes/guides {
  pay_question, publish_draft, publish_example, reword_draft, salary_question,
}
import ./scenes/screens { catch_up_time }

with scenarios, test_tabs

test "an employee answers their way to a service, and can change their mind" {
  play(() => {
    _ = publish_example()
    tab = joined("ann").open_tab("/")
    expect tab.texts(css(".sign"))
      == ["Equipment or access", "Money", "My job or my team", "The building"]
    expect tab.screen().contains("one of 11 office services")
    for answer in ["Money", "No", "Yes"] { tab.click(answer) }
    expect tab.is_visible("Expenses") and tab.is_visible("Room 310, extension 4320")
    expect tab.texts(css(".trail a")) == ["Money", "No", "Yes"]

    tab.back()
    expect tab.is_visible("Question 3") and tab.texts(css("h1")) == ["Has the money been spent?"]
    tab.click("Change “No”")
    tab.click("Yes")
    expect tab.is_visible("Payroll")
  })
}

test "someone who is partway through keeps their edition, and is offered the new one" {
  play(() => {
    (editor, tab) = (publish_example(), joined("ann").open_tab("/"))
    tab.click("Money")
    reword_draft(editor, pay_question, salary_question)
    publish_draft(editor)
    wait(catch_up_time)
    expect tab.texts(css("h1")) == [pay_question]
    tab.click("start the new guide")
    tab.click("Money")
    expect tab.texts(css("h1")) == [salary_question]
  })
}

test "a missing guide and a mangled link are explained, and a visitor sees neither" {
  play(() => {
    tab = joined("ann").open_tab("/")
    expect tab.is_visible("The guide will be here once an editor has published it.")
    _ = publish_example()
    for answers in ["9", "30", "x"] {
      tab.visit("/?edition=1&answers={answers}")
      expect tab.is_visible("That link doesn't match the guide. Please start again.")
    }

    expect anonymous().send(Server.guide.published(none)) fails e and e.kind is :signed_out
  })
}

test "a double click answers only one question" {
  play(() => {
    _ = publish_example()
    tab = joined("ann").open_tab("/")
    tab.double_click("Equipment or access")
    expect tab.texts(css("h1")) == ["Is something broken?"]
  })
}
