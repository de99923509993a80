// Scenes in which employees save their paths on the page, and read the outcomes.
import test_tabs { css }
import server/scenarios { becomes_true, wait }
import ./main { play }
import ./scenes/accounts { invited, joined }
import ./scenes/advice { advise, save_path }
import ./scenes/guides { publish_draft, publish_example, reword_draft }
import ./scenes/office { Office, open_office }
import ./scenes/screens { catch_up_time }

with scenarios, test_tabs

test "a result is saved once whatever the network does, and can be withdrawn" {
  play(() => {
    _ = publish_example()
    tab = joined("ann").open_tab("/")
    tab.click("The building")
    tab.type("What do you need? (optional)", "It's cold")
    tab.set_network(each(:ok, :lost_request(1), :lost_reply(1), :repeat(5s)))
    tab.click("Save this result")
    wait(45s)
    expect tab.is_visible("Your path to Facilities") and tab.is_visible("It's cold")
    tab.click("My paths")
    expect tab.texts(css(".row-link")) == ["Facilities"]

    for target in ["Facilities", "Withdraw this path", "Withdraw"] { tab.click(target) }
    expect tab.is_visible("When you save a result from the guide, it will be here.")
  })
}

test "an employee is told what editors see before they save" {
  play(() => {
    _ = publish_example()
    tab = joined("ann").open_tab("/")
    tab.click("The building")
    expect tab.texts(css("form p, form button"))[1..] == [
      "Editors see counts without names, though a small count could point to you.",
      "Save this result",
    ]
  })
}

test "an employee's list says how each path turned out" {
  play(() => {
    Office { ann, ada, .. } = open_office()
    advise(ada, save_path(ann, "Payroll"), :offered("Expenses"))
    advise(ada, save_path(ann, "Facilities"), :offered("Facilities"))
    advise(ada, save_path(ann, "HR Services"), :missing("Legal"))
    _ = save_path(ann, "Purchasing")
    tab = ann.open_tab("/my-paths")
    expect tab.texts(css(".row-link")) == ["Purchasing", "HR Services", "Facilities", "Payroll"]
    expect tab.texts(css("td .badge"))
      == ["Waiting", "Not in the guide", "Right service", "Wrong service"]
    expect tab.texts(css("td:nth-child(4)")) == ["", "Legal", "Facilities", "Expenses"]
  })
}

test "when the outcome comes, the drawing shows where the paths parted" {
  play(() => {
    Office { ann, ada, .. } = open_office()
    id = save_path(ann, "Payroll")
    tab = ann.open_tab("/paths/{id}")
    expect tab.texts(css(".trail li"))
      == ["What do you need help with? Money", "Is it about getting paid? Yes", "Payroll"]

    advise(ada, id, :offered("Budget Office"))
    expect becomes_true(catch_up_time, () => tab.is_visible("Wrong service"))
    expect tab.texts(css(".shared li")) == ["What do you need help with? Money"]
    expect tab.texts(css(".fork h3")) == ["Is it about getting paid?"]
    expect tab.texts(css(".wrong li")) == ["Answered Yes", "Payroll"]
    expect tab.texts(css(".right li"))
      == ["Needed No", "Has the money been spent? Not yet", "Budget Office"]
    expect tab.is_visible("Room 312, extension 4340") and not tab.is_visible("Withdraw this path")
    expect joined("bo")
      .open_tab("/paths/{id}")
      .is_visible("That path has been withdrawn, or isn't one of yours.")
  })
}

test "a path is found by the whole of a long note" {
  set_time_limit(2m)
  play(() => {
    _ = publish_example()
    (ada, note) = (invited("ada", :adviser), "Café ".repeat(200))
    _ = (save_path(ada, "Purchasing", note), save_path(ada, "Payroll"))
    tab = ada.open_tab(each("/my-paths", "/review"))
    tab.type("Search", note)
    wait(5s)
    expect tab.count(css(".row-link")) == 1 and tab.is_visible("Purchasing")
  })
}

const note_field = "What do you need? (optional)"

test "an employee who changes an answer keeps their note" {
  play(() => {
    _ = publish_example()
    tab = joined("ann").open_tab("/")
    for answer in ["Money", "Yes"] { tab.click(answer) }
    tab.type(note_field, "My train ticket")
    for answer in ["Change “Yes”", "No", "Yes"] { tab.click(answer) }
    expect tab.value(note_field) == "My train ticket"
  })
}

type Detour = change_answer | back | start_again | new_edition | reload

test "a note follows its writer through the guide, until it's saved" {
  play(() => {
    (editor, ann) = (publish_example(), joined("ann"))
    tab = ann.open_tab("/")
    for answer in ["Money", "Yes"] { tab.click(answer) }
    tab.type(note_field, "My train ticket")
    clicks: List<Text> = match Detour.all[each(0..5)] {
      :change_answer => ["Change “Money”", "The building"]
      :start_again => ["Start again", "Money", "Yes"]
      :back => {
        tab.back()
        ["No", "Yes"]
      }
      :new_edition => {
        reword_draft(editor, "Is it personal?", "Is it private?")
        publish_draft(editor)
        wait(catch_up_time)
        ["start the new guide", "The building"]
      }
      :reload => {
        tab.reload()
        []
      }
    }

    for target in clicks { tab.click(target) }
    for target in ["Save this result", "Guide", "The building", "Save this result", "My paths"] {
      tab.click(target)
    }

    expect tab.texts(css("td:nth-child(2)")) == ["", "My train ticket"]
  })
}
