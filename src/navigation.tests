// The frame that goes around every screen.
import test_tabs { css, open_tab }
import server/scenarios { becomes_true }
import ./helpers/gate { as_guide, bhola, open_gate }
import ./helpers/users { email_of, invited, signed_in }
import ./main { play }
import ./people

with scenarios

test "each person has the links that are theirs, and each leads to its screen" with test_tabs {
  play(() => {
    clerk = open_gate()
    links = css(".shell > header nav a")
    expect as_guide(clerk, bhola).open_tab("/").texts(links)
      == ["Line", "Drives", "Register", "Guides", "Pay", "My page"]

    tab = clerk.open_tab("/")
    screens = [
      ("Drives", "Drives"), ("Register", "The register"), ("Guides", "Guides"),
      ("Pay", "Pay for March 2027"), ("People", "People"), ("Line", "The line"),
    ]
    for (link, heading) in screens {
      tab.click(css("nav a", text: link))
      expect tab.texts(css("h1")) == [heading]
        and tab.texts(css("header nav [aria-current]")) == [link]
    }
  })
}

test "every link is in reach from 360 px up, even for an officer who is a guide" with test_tabs {
  set_time_limit(120s)
  play(() => {
    _ = open_gate()
    long_name = "Venkatanarasimha-Rajuvaripeta-Subrahmanyam"
    officer = invited(long_name, :officer).0
    expect officer.send(Server.people.invite_guide(bhola, email_of(long_name))) is :tied
    tab = officer.open_tab("/pay")
    for width in [360, 390, 600, 768, 769, 800, 1024, 1200, 1201, 1280] {
      tab.resize(width, 800)
      boxes = tab.bounding_boxes(css(".shell > header :is(a, button)"))
      expect boxes.size == 10 and not tab.overflows_horizontally(css(".shell > header nav"))
      for i, box in boxes {
        expect box.x >= 0.0 and box.x + box.width <= F64(width) and box.width >= 24.0
        expect not boxes[..i].any(other => other.overlaps(box))
      }
    }
  })
}

test "signing out ends the session" with test_tabs {
  play(() => {
    tab = open_gate().open_tab("/")
    tab.click("Sign out")
    tab.visit("/drives")
    expect tab.texts(css("h1")) == ["Welcome"]
  })
}

test "a visitor sees the app's name and its frame, once, whichever address they open"
    with test_tabs {
  play(() => {
    for_members: List<Href> = [
      "/", "/drives", "/register", "/guides", "/guides/1", "/pay", "/pay/2027-03/1", "/people",
      "/account",
    ]
    for address in for_members + ["/forgot-password", "/reset", "/nowhere"] {
      tab = open_tab(address)
      expect tab.texts(css("main.doorway .brand")) == ["Turn Register"]
      expect tab.count(css("main.doorway .sign-in")) == if for_members.has(address) { 1 } else { 0 }
    }
  })
}

test "if a session ends, its open screen is hidden behind a sign-in" with test_tabs {
  play(() => {
    (clerk, id) = invited("Meena", :clerk)
    tab = clerk.open_tab("/")
    _ = signed_in("admin").send(Server.people.set_disabled(id, true))
    expect becomes_true(2m, () => tab.is_visible("Your session has ended."))
    expect tab.count(css(".signed-out")) == 1
    expect tab.texts(css(".sign-in-again .brand")) == ["Turn Register"]
  })
}
