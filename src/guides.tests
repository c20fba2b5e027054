import test_tabs { css }
import server/scenarios
import ./main { play }
import ./people { invited }

with scenarios

test "a clerk adds guides, and each gets the next number" with test_tabs {
  play(() => {
    clerk = invited("Meena", :clerk).0
    _ = clerk.send(Server.guides.add("Asha", [:english, :hindi, :english]))
    tab = clerk.open_tab("/guides")
    tab.click("Add a guide")
    tab.type("Name", "Bhola")
    tab.type("Languages they speak", "mara")
    tab.click("Marathi")
    tab.click("Add to the line")
    expect tab.texts(css("tbody .guide-name")) == ["1 Asha", "2 Bhola"]
    expect tab.texts(css("tbody .languages")) == ["Hindi, English", "Marathi"]
  })
}

test "nobody is entered twice, and a member can't add anyone" {
  play(() => {
    clerk = invited("Meena", :clerk).0
    _ = clerk.send(Server.guides.add("Asha Uikey", []))
    expect clerk.send(Server.guides.add(" asha  UIKEY", [])) fails e
      and e.message.starts_with("No. 1 already has that name.")
    expect invited("Mohan").0.send(Server.guides.add("Mohan", [])) fails e and e.kind is :forbidden
  })
}
