import test_tabs { css }
import server/scenarios { TestClient, wait }
import ./helpers/gate { as_guide, asha, bhola, march, open_gate }
import ./main { play }

with scenarios

test "a guide records days away, and others see the days but not the reason" with test_tabs {
  play(() => {
    clerk = open_gate()
    own = as_guide(clerk, asha).open_tab("/guides/1")
    expect own.is_visible("None are planned.")
    own.click("Add days away")
    own.type("First day", "2027-03-04")
    own.type("Last day", "2027-03-06")
    own.type("Reason", "At the hospital")
    own.click("Save")
    clerk.send(Server.days_away.add(asha, march(7), none, "Wedding"))
    clerk.send(Server.days_away.add(asha, march(9), none, ""))
    clerk.send(Server.days_away.add(bhola, march(2), none, ""))
    own.reload()
    expect own.texts(css(".spells strong")) == ["Thu 4 Mar to Sat 6 Mar", "Sun 7 Mar", "Tue 9 Mar"]
    expect own.texts(css(".spells small"))
      == ["At the hospital · Recorded by Asha", "Wedding · Recorded by Meena", "Recorded by Meena"]

    other = as_guide(clerk, bhola).open_tab("/guides/1")
    expect other.texts(css(".spells li")) == ["Thu 4 Mar to Sun 7 Mar", "Tue 9 Mar"]
    expect not other.is_visible("Add days away")

    own.click("Take back Sun 7 Mar")
    expect own.texts(css(".spells strong")) == ["Thu 4 Mar to Sat 6 Mar", "Tue 9 Mar"]
  })
}

test "a clerk records and takes back a whole spell, for the guide whose page it is" with test_tabs {
  play(() => {
    clerk = open_gate()
    clerk.send(Server.days_away.add(asha, march(5), none, ""))
    tab = clerk.open_tab("/guides/2")
    tab.click("Add days away")
    tab.type("First day", "2027-03-04")
    tab.type("Last day", "2027-03-06")

    // The gate's computer is shared, so it mustn't keep the reason.
    expect tab.attribute("Reason", "data-never-store") is not none
    tab.click("Save")
    expect tab.texts(css(".spells strong")) == ["Thu 4 Mar to Sat 6 Mar"]
    expect tab.count(css("dialog[open]")) == 0 and not tab.is_visible("None are planned.")

    tab.click("Take back Thu 4 Mar to Sat 6 Mar")
    expect tab.is_visible("None are planned.")
    expect clerk.send(Server.days_away.upcoming(asha)).map(spell => spell.first) == [march(5)]
  })
}

test "a reason is replaced by another, but not by a blank" {
  play(() => {
    clerk = open_gate()
    guide = as_guide(clerk, asha)
    guide.send(Server.days_away.add(asha, march(4), march(5), "Hospital"))
    clerk.send(Server.days_away.add(asha, march(3), march(6), ""))
    expect reasons(guide) == ["3 to 3: ", "4 to 5: Hospital", "6 to 6: "]
    clerk.send(Server.days_away.add(asha, march(5), march(6), "Wedding"))
    expect reasons(guide) == ["3 to 3: ", "4 to 4: Hospital", "5 to 6: Wedding"]
  })
}

fn reasons(client: TestClient) -> List<Text> {
  spells = client.send(Server.days_away.upcoming(asha))
  spells.map(it => "{it.first.day} to {it.last.day}: {it.detail?.note else "hidden"}")
}

test "a guide can't change another's days away" {
  play(() => {
    guide = as_guide(open_gate(), bhola)
    expect guide.send(Server.days_away.add(asha, march(2), none, "")) fails e
      and e.kind is :forbidden
    expect guide.send(Server.days_away.take_back(asha, march(2), march(2))) fails e
      and e.kind is :forbidden
  })
}

test "days that have passed can't be recorded or taken back" {
  play(() => {
    clerk = open_gate()
    clerk.send(Server.days_away.add(asha, march(1), march(3), ""))
    wait(10h)  // It's past midnight in India, though not in UTC.
    expect clerk.send(Server.days_away.upcoming(asha)).map(spell => spell.first) == [march(2)]
    expect clerk.send(Server.days_away.add(bhola, march(1), march(2), "")) fails e
      and e.message == "That day has passed."
    expect clerk.send(Server.days_away.take_back(asha, march(1), march(1))) fails e
      and e.message == "That day has passed."
  })
}

test "a range that's backwards or too far ahead is explained" {
  play(() => {
    clerk = open_gate()
    expect clerk.send(Server.days_away.add(asha, march(5), march(4), "")) fails e
      and e.message == "The last day is before the first."
    expect clerk.send(Server.days_away.add(asha, march(5), Date.of(9999, 12, 31), "")) fails e
      and e.message == "Days away can be recorded up to a year ahead."
  })
}

test "a day away can be a year ahead, and no more" {
  play(() => {
    (clerk, last) = (open_gate(), Date.of(2028, 3, 1) else never)
    clerk.send(Server.days_away.add(asha, last, none, ""))
    expect clerk.send(Server.days_away.add(asha, last.with_day(2), none, "")) fails e
      and e.message == "Days away can be recorded up to a year ahead."
    expect clerk.send(Server.days_away.upcoming(asha)).map(spell => spell.last) == [last]
  })
}

test "a reason takes up to 200 characters, in any script" with test_tabs {
  play(() => {
    (clerk, letter) = (open_gate(), each("a", "क"))
    tab = clerk.open_tab("/guides/1")
    tab.click("Add days away")
    tab.type("First day", "2027-03-04")
    tab.type("Reason", letter.repeat(201))
    tab.click("Save")
    expect tab.is_visible("Keep it to 200 characters.")
    tab.type("Reason", letter.repeat(200))
    tab.click("Save")
    expect reasons(clerk) == ["4 to 4: {letter.repeat(200)}"]
  })
}
