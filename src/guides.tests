import test_tabs { css }
import server/scenarios
import ./account
import ./drives
import ./helpers/gate { as_guide, asha, bhola, book, dinesh, morning, open_gate }
import ./helpers/users { id_of, invited, signed_in }
import ./main { play }
import ./people

with scenarios

test "a clerk adds guides, and each gets the next number" with test_tabs {
  play(() => {
    clerk = invited("Meena", :clerk).0
    _ = clerk.send(Server.guides.add("Asha", [:english, :hindi, :english]))
    tab = clerk.open_tab("/guides")
    tab.click("Add a guide")
    tab.type("Name", "Bhola")
    tab.type("Languages they speak", "mara")
    tab.click("Marathi")
    tab.click("Add to the line")
    expect tab.is_visible("Bhola is No. 2.") and tab.count(css("dialog[open]")) == 0
    expect tab.texts(css("tbody .guide-name")) == ["1 Asha", "2 Bhola"]
    expect tab.texts(css("tbody .languages")) == ["Hindi, English", "Marathi"]
  })
}

test "a name takes up to 100 characters, in any script" with test_tabs {
  play(() => {
    (tab, letter) = (open_gate().open_tab("/guides"), each("a", "क"))
    tab.click("Add a guide")
    tab.type("Name", letter.repeat(101))
    tab.click("Add to the line")
    expect tab.is_visible("Enter a name of up to 100 characters.")
    tab.type("Name", letter.repeat(100))
    tab.click("Add to the line")
    expect tab.is_visible("{letter.repeat(100)} is No. 5.")
  })
}

test "nobody is entered twice, and a member can't add anyone" {
  play(() => {
    clerk = invited("Meena", :clerk).0
    _ = clerk.send(Server.guides.add("Asha Uikey", []))
    expect clerk.send(Server.guides.add(" asha  UIKEY", [])) fails e
      and e.message.starts_with("No. 1 already has that name.")
    expect invited("Mohan").0.send(Server.guides.add("Mohan", [])) fails e and e.kind is :forbidden
  })
}

test "invisible characters don't let a guide be entered twice" {
  play(() => {
    clerk = invited("Meena", :clerk).0
    names: List<(UserName, UserName)> = [
      ("Asha Uikey", "Asha\u{a0}Uikey"),
      ("लक्ष्मी", "लक्ष्\u{200d}मी"),
    ]

    for (name, lookalike) in names {
      number = clerk.send(Server.guides.add(name, []))
      expect clerk.send(Server.guides.add(lookalike, [])) fails e
        and e.message.starts_with("No. {number} already has that name.")
    }
  })
}

test "what can't be seen never tells two names apart, and a letter or a vowel sign always does" {
  // Every kind of blank, and then a soft hyphen, the marks of direction and a variation selector.
  var unseen = List<Text>()
  for code in 0..0x10000 {
    if Char.of(u32(code)) is some(c) and "{c}".is_blank() { unseen.push("{c}") }
  }

  unseen.append(["\u{ad}", "\u{200e}", "\u{200f}", "\u{fe0f}"])
  name = each("Asha Uikey", "लक्ष्मी", "Jose\u{301}")
  for (at, _) in unicode.char_indices(name) {
    (start, rest) = (name[..at], name[at..])
    for extra in unseen { expect name_key("{start}{extra}{rest}") == name_key(name) }
    for extra in ["a", "\u{93e}"] { expect name_key("{start}{extra}{rest}") != name_key(name) }
  }
}

test "a guide records their own languages, and can only read another's" with test_tabs {
  play(() => {
    guide = as_guide(open_gate(), asha)
    tab = guide.open_tab("/guides")
    expect not tab.is_visible("Add a guide")
    tab.click("My page")
    tab.type("Guides visitors in", "gond")
    tab.click("Gondi")
    tab.click(css(".chip:first-of-type .chip-remove"))
    expect guide.send(Server.guides.profile(asha)).languages == [:gondi]

    tab.visit("/guides/2")
    expect tab.texts(css(".languages > *")) == ["Hindi", "English"]
    expect not tab.is_visible("Guides visitors in") and not tab.is_visible("Manage")
    expect guide.send(Server.guides.set_speaks(bhola, :english, false)) fails e
      and e.message == "You can only change your own languages and days away."
  })
}

test "a clerk corrects a name, but not to another guide's" with test_tabs {
  play(() => {
    tab = open_gate().open_tab("/guides/1")
    tab.click("Manage")
    tab.click("Correct the name")
    tab.type("Name", "Bhola")
    tab.click("Save")
    expect tab.has_text(css("dialog"), "No. 2 already has that name.")
    tab.type("Name", "Asha Uikey")
    tab.click("Save")
    expect tab.texts(css("h1")) == ["1 Asha Uikey"]
  })
}

test "renaming a guide doesn't let a clerk change who entered a drive" {
  play(() => {
    (clerk, officer) = (open_gate(), signed_in("admin"))
    promoted = as_guide(clerk, dinesh)
    _ = officer.send(Server.people.set_role(id_of(officer, "dinesh"), :clerk))
    _ = book(promoted, morning(1))

    _ = promoted.send(Server.guides.rename(dinesh, Edit.of<UserName>("Dinesh", "Meena")))
    expect clerk.send(Server.guides.profile(dinesh)).name == "Meena"
    expect clerk.send(Server.drives.sheet(none)).shifts[0].drives[0].entered.name == "Dinesh"

    _ = officer.send(Server.guides.rename(dinesh, Edit.of<UserName>("Meena", "Dinesh Uikey")))
    expect promoted.send(Server.account.me()).name == "Dinesh Uikey"
  })
}

test "a sign-in belongs to one guide, until it's replaced or withdrawn" with test_tabs {
  play(() => {
    clerk = open_gate()
    old_sign_in = as_guide(clerk, asha)
    tab = clerk.open_tab("/guides/1")
    tab.click("Manage")
    tab.click("Replace the sign-in")
    tab.type("Their email", "new@example.com")
    tab.click("Send the invitation")
    expect old_sign_in.send(Server.guides.set_speaks(asha, :urdu, true)) fails e
      and e.kind is :forbidden
    expect clerk.send(Server.people.invite_guide(bhola, "new@example.com")) fails e
      and e.message == "No. 1 already has that address."

    clerk.send(Server.people.withdraw(id_of(clerk, "new")))
    expect not clerk.send(Server.guides.profile(asha)).has_sign_in
  })
}

test "what a clerk does on a guide's page is done to that guide" with test_tabs {
  play(() => {
    clerk = open_gate()
    tab = clerk.open_tab("/guides")
    tab.click("4 Dinesh")
    tab.type("Guides visitors in", "gond")
    tab.click("Gondi")
    tab.click("Manage")
    tab.click("Correct the name")
    tab.type("Name", "Dinesh Uikey")
    tab.click("Save")
    tab.click("Manage")
    tab.click("Give a sign-in")
    expect not tab.has_text(css("dialog"), "Their old sign-in")
    tab.type("Their email", "dinesh@example.com")
    tab.click("Send the invitation")

    profiles = [asha, dinesh].map(number => clerk.send(Server.guides.profile(number)))
    expect profiles.map(it => (Text(it.name), copy it.languages, it.has_sign_in))
      == [("Asha", [:hindi], false), ("Dinesh Uikey", [:hindi, :gondi], true)]
  })
}
