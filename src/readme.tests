// The example in README.md, step by step.
import test_tabs { css, open_tab }
import server/scenarios
import ./helpers/users { sign_in_by_form }
import ./main { play }

test "a newcomer's first drives go as README.md says" with scenarios, test_tabs {
  play(() => {
    tab = open_tab("/")
    sign_in_by_form(tab, "admin", "a-password")
    expect tab.has_text(css(".line"), "Nobody is in the line yet.")

    tab.click("Guides")
    for i, name in ["Asha", "Bhola", "Champa", "Dinesh", "Esha"] {
      tab.click("Add a guide")
      tab.type("Name", name)
      if name == "Champa" {
        tab.type("Languages they speak", "French")
        tab.click("French")
      }

      tab.click("Add to the line")
      expect tab.is_visible("{name} is No. {i + 1}.")
    }

    tab.click(css("nav a", text: "Drives"))
    tab.type("Visitors or permit", "Mehta")
    expect tab.texts(css(".preview p")) == ["Goes to 1 Asha"]
    tab.click("Enter drive")
    expect tab.is_visible("Asha, No. 1, takes Mehta on the morning of 1 March.")

    tab.type("Visitors or permit", "Dubois")
    tab.type("Language", "French")
    expect tab.texts(css(".preview p")) == ["Goes to 3 Champa"]
    expect tab.is_visible("1 guide ahead keeps their place")
    tab.click("Enter drive")

    tab.type("Visitors or permit", "Rao")
    tab.type("Guide asked for", "Esha (5)")
    tab.click("Enter drive")
    expect tab.texts(css(".shift-morning .drive .guide-name")) == ["1 Asha", "3 Champa", "5 Esha"]

    tab.click("Change Asha's morning drive")
    tab.click("Cancel the drive")
    tab.click("Yes, cancel it")
    expect tab.is_visible("Asha has their turn back.") and tab.is_visible("Canceled")

    tab.click("Line")
    expect tab.texts(css(".line h2, .line .guide-name, .line .badge")) == [
      "Waiting for their turn in round 1",
      "1 Asha", "Turn given back",
      "2 Bhola", "Place kept: language",
      "4 Dinesh",
      "Waiting for their turn in round 2",
      "3 Champa", "Morning drive",
      "5 Esha", "Morning drive", "Took 1 turn early",
    ]
  })
}
