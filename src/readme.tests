// Follows the example in README.md, so change the two together.
import test_tabs { becomes_true, css, open_tab, wait }
import server/scenarios { checkpoint }
import ./account { mailed_code, sign_in_by_form }
import ./main { play }
import ./survey { visit_cards }

test "a new user gets from an empty building to a recorded visit" with scenarios, test_tabs {
  set_time_limit(2m)
  play(() => {
    (office, since) = (open_tab("/"), checkpoint())
    sign_in_by_form(office, "manager", "a-password")
    office.click("Layout")
    office.type("To floor", "2")
    office.type("Apartments on each", "3")
    office.click("Add floors")
    office.click("Use UTC")
    office.click("Save building")

    office.click("People")
    office.click("Invite someone")
    office.type("Their name", "Ann")
    office.type("Their email", "ann@example.com")
    office.type("Their apartment", "102")
    office.click("Invite")

    home = open_tab("/reset#{mailed_code("ann", since)}", browser: "private window")
    home.type("Password", "anns-own-password")
    home.click("Set password")
    home.click("Sign in with it")
    sign_in_by_form(home, "ann", "anns-own-password")
    home.click("I saw cockroaches")
    home.click("Kitchen")
    home.click("Send report")

    office.click("Building")
    expect visit_cards(office) == ["Seen in 102 Next door 101 103 202"]
    office.click("Book visit 1")
    office.click("Book this day")
    booked = "Treatment is booked for Monday, March 1, 2027"
    expect becomes_true(5s, () => home.is_visible(booked))
    wait(30s)  // The toasts can cover the link.
    office.click("Print notices for Mon, Mar 1")
    expect office.count(css(".notice")) == 4
    office.back()

    office.click("Record visit 1")
    office.click("Gel bait")
    office.click("Just now")
    office.click("Record")
    expect office.texts(css(".unit.is-treated b")) == ["202", "101", "102", "103"]
    expect office.texts(css(".go-back :is(h4, p)")) == ["102", "Due Mon, Mar 15"]
  })
}
