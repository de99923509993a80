// Follows the steps under "Try it" in README.md, so change the two together.
import test_tabs { css, open_tab }
import server/scenarios { checkpoint }
import ./main { play }
import ./scenes/accounts { mailed_code, sign_in_by_form }
import ./scenes/guides { pay_question }
import ./scenes/screens { choose_service }

with scenarios, test_tabs

test "a newcomer goes from an empty server to the question that misled them" {
  play(() => {
    tab = open_tab("/")
    sign_in_by_form(tab, "admin@example.com", "a-password")
    for target in ["Editor", "Start from an example", "Review and publish", "Publish"] {
      tab.click(target)
    }

    for target in ["Guide", "Money", "Yes", "Save this result", "People"] { tab.click(target) }
    since = checkpoint()
    tab.type("Their name", "Ada")
    tab.type("Their email", "ada@example.com")
    tab.type("Their role", "adviser")
    tab.click("Invite")

    tab.visit("/reset#{mailed_code("ada", since)}")
    tab.type("Password", "a-password")
    for target in ["Set password", "Sign in with it"] { tab.click(target) }
    sign_in_by_form(tab, "ada@example.com", "a-password")

    for target in ["Review (1)", "Admin"] { tab.click(target) }
    choose_service(tab, "Expenses")
    for target in ["Record outcome", "Ranking"] { tab.click(target) }
    expect tab.texts(css(".ranking a"))[0] == pay_question and tab.texts(css(".rank"))[0] == "1"
    expect tab.texts(css(".score small"))[0] == "100% of 1 person"
  })
}
