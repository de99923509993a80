// Scenes that read the ranking back from the page. Each figure was worked out by hand.
import calls { Edit }
import test_tabs { css }
import server/scenarios { TestClient, wait }
import ../share/question_form { QuestionForm }
import ./drafting
import ./main { play }
import ./scenes/accounts { invited, joined, signed_in }
import ./scenes/advice { advise, save_path, share_new }
import ./scenes/guides { publish_draft, publish_example, replace_with_service, reword_draft }
import ./scenes/office { Office, open_office }
import ./scenes/screens { bar_lengths }
import ./scenes/trial_runs { make_try, start_trial }

with scenarios, test_tabs

// Records thirteen outcomes for five people, and returns the admin.
fn busy_office() -> TestClient {
  (admin, ada) = (publish_example(), invited("ada", :adviser))
  [ann, bo, cy, di, ed] = ["ann", "bo", "cy", "di", "ed"].map(name => joined(name)) else never

  // The question about pay misleads three people, and one of them twice.
  advise(ada, save_path(cy, "Expenses"), :offered("Payroll"))
  advise(
    ada,
    save_path(ann, "Payroll", "I haven't been paid for a train ticket"),
    :offered("Expenses"),
  )
  advise(ada, save_path(ann, "Payroll", "Who pays for my course?"), :offered("Budget Office"))
  advise(ada, save_path(bo, "Payroll"), :offered("Expenses"))
  advise(ada, save_path(di, "Expenses"), :offered("Expenses"))
  advise(ada, save_path(di, "Payroll"), :offered("Payroll"))

  // Two more questions mislead one each.
  advise(ada, save_path(ed, "Payroll"), :offered("HR Services"))
  advise(ada, save_path(bo, "Employee Relations"), :offered("HR Services"))
  advise(ada, save_path(cy, "HR Services"), :offered("HR Services"))
  advise(ada, save_path(ann, "HR Services", "Parental leave"), :offered("HR Services"))

  advise(ada, save_path(di, "Facilities"), :missing("Catering"))
  advise(ada, save_path(ann, "Purchasing"), :missing("Legal"))
  advise(ada, save_path(bo, "Purchasing"), :missing("legal"))
  _ = save_path(di, "Payroll", "My hotel bill from the conference")
  admin
}

test "the ranking counts people, and questions that tie share a rank" {
  play(() => {
    tab = busy_office().open_tab("/ranking")
    expect tab.texts(css(".stats dd"))
      == ["13", "in all editions", "4", "31%", "6", "46%", "3", "23%"]
    expect tab.texts(css(".ranking a"))[..4] == [
      "Is it about getting paid?",
      "Is it personal?",
      "What do you need help with?",
      "Is something broken?",
    ]
    expect tab.texts(css(".rank")) == ["1", "2", "2", "–", "–", "–", "–"]
    expect tab.texts(css(".score strong")) == ["3", "1", "1"]
      and tab.is_visible("Misled 0 of 1 person")
    expect tab.texts(css(".score small"))[..4]
      == ["75% of 4 people", "33% of 3 people", "20% of 5 people", "No outcomes yet"]
    expect tab.texts(css(".turn")) == [
      "2 people answered “Yes” but needed “No”",
      "1 person answered “Yes” but needed “No”",
      "1 person answered “Money” but needed “My job or my team”",
    ]
    expect tab.texts(css(".missing li"))
      == ["Legal Needed by 2 people", "Catering Needed by 1 person"]
  })
}

test "a bar's length is the rate under it" {
  play(() => {
    tab = busy_office().open_tab("/ranking")
    expect bar_lengths(tab) == [75, 33, 20]
    tab.click("What do you need help with?")
    expect bar_lengths(tab) == [20]
  })
}

test "an editor rewords the worst question, which starts a fresh count and keeps the old one" {
  play(() => {
    tab = busy_office().open_tab("/ranking")
    tab.click("Is it about getting paid?")
    tab.click("Reword")
    expect tab.is_visible("The published wording has misled 3 people")
    tab.type("Question", "Is it about your salary?")
    tab.type("Answer 1", "Yes, my salary")
    for target in ["Save question", "Review and publish", "Publish", "Ranking"] {
      tab.click(target)
    }

    expect tab.texts(css(".score strong")) == ["1", "1"]
    expect tab.texts(css(".previous")) == ["Wording 2 The one before misled 3 of 4 people."]

    tab.click("Is it about your salary?")
    expect tab.texts(css("article h2")) == ["Is it about your salary?", "Is it about getting paid?"]
    expect tab.texts(css(".score strong, .score small"))
      == ["No outcomes yet", "3", "75% of 4 people"]
    expect tab.texts(css(".turn"))
      == ["2 people answered “Yes” but needed “No”", "1 person answered “No” but needed “Yes”"]
    expect not signed_in("ada").open_tab(tab.address()).is_visible("Reword")
  })
}

test "the ranking makes sense with no guide, and with no outcomes" {
  play(() => {
    tab = signed_in("admin").open_tab("/ranking")
    expect tab.is_visible("Questions will be ranked here once the guide has been published.")
    _ = publish_example()
    tab.reload()
    expect tab.texts(css(".stats dd")) == ["0", "in all editions", "0", "0", "0"]
      and tab.count(css(".rank")) == 7
  })
}

test "the map puts each count on its own question" {
  play(() => {
    tab = busy_office().open_tab("/ranking")
    tab.click("Map")
    expect tab.texts(css(".question")) == [
      "What do you need help with? 1 misled",
      "Equipment or access Is something broken?",
      "Yes What has stopped working?",
      "No, I can't get in What are you locked out of?",
      "Money Is it about getting paid? 3 misled",
      "No Has the money been spent?",
      "My job or my team Is it personal? 1 misled",
    ]
    expect tab.texts(css(".map > ul > li:nth-child(2) .destination"))
      == ["Yes Payroll", "Yes Expenses", "Not yet Budget Office"]
  })
}

test "each of three wordings has its own date, and the newest is compared with the second" {
  play(() => {
    editor = busy_office()
    reword_draft(editor, "Is it personal?", "Is it private?")
    publish_draft(editor)
    wait(24h)
    advise(signed_in("ada"), save_path(signed_in("bo"), "HR Services"), :offered("HR Services"))
    reword_draft(editor, "Is it private?", "Is it a complaint?")
    publish_draft(editor)
    tab = editor.open_tab("/ranking")
    expect tab.texts(css(".previous")) == ["Wording 3 The one before misled 0 of 1 person."]
    tab.click("Is it a complaint?")
    expect tab.texts(css("article .eyebrow")) == [
      "Wording 3 · from Mar 2, 2027",
      "Wording 2 · from Mar 1, 2027",
      "Wording 1 · from Mar 1, 2027",
    ]
    expect tab.texts(css("article:first-child .badge")) == ["Live"]
      and tab.count(css(".badge")) == 1
  })
}

test "when a missing service replaces a question, the ranking says so and keeps the count" {
  play(() => {
    editor = busy_office()
    replace_with_service(editor, "Is it personal?", "Legal")
    publish_draft(editor)
    tab = editor.open_tab("/ranking")
    expect tab.texts(css(".missing li")).map(it => it.contains("Now in the guide")) == [true, false]
    tab.click("Removed questions (1)")
    tab.click("Is it personal?")
    expect tab.screen().contains("no longer in the guide") and not tab.is_visible("Reword")
    expect tab.texts(css(".score strong")) == ["1"]
  })
}

test "missing services that tie are in alphabetical order, whatever their accents" {
  play(() => {
    Office { admin: editor, ann, ada } = open_office()
    for name in ["Zoo", "École", "Archive", "Fleet"] {
      advise(ada, save_path(ann, "Payroll"), :missing(name))
    }

    tab = editor.open_tab("/ranking")
    expect tab.texts(css(".missing li")).map(it => it.cut(' ').0).join(" ")
      == "Archive École Fleet Zoo"
    advise(ada, save_path(joined("bo"), "Payroll"), :missing("Zoo"))
    tab.reload()
    expect tab.texts(css(".missing li")).map(it => it.cut(' ').0).join(" ")
      == "Zoo Archive École Fleet"
  })
}

test "wrong turns that tie are in alphabetical order, whatever their case, in a trial too" {
  play(() => {
    Office { admin: editor, ann, ada } = open_office()
    :question(first) = editor.send(Server.drafting.workbench()).root else never
    var typed = QuestionForm(first)
    typed.answers[0].label = "eLearning, equipment or access"
    _ = editor.send(Server.drafting.reword(first.id, Edit.of(QuestionForm(first), typed)))
    publish_draft(editor)
    _ = share_new(ann, ada, "Payroll", :offered("Facilities"), "My lamp")
    advise(ada, save_path(ann, "Purchasing"), :offered("Facilities"))
    turns: List<Text> = [
      "1 person answered “eLearning, equipment or access” but needed “The building”",
      "1 person answered “Money” but needed “The building”",
    ]
    tab = editor.open_tab("/ranking")
    expect tab.texts(css(".turn")) == turns[..1]
    tab.click(first.text)
    expect tab.texts(css(".turn")) == turns

    _ = start_trial(editor, ["My lamp"])
    make_try(joined("bo"), "My lamp", "Payroll")
    make_try(joined("cy"), "My lamp", "Purchasing")
    tab.visit("/trials/1")
    expect tab.texts(css(".turn")) == turns
  })
}
