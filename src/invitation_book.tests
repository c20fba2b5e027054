// A paper list of accounts and invitations, kept by the words of NOTES.md, that the server has to
// agree with. It knows people by the start of their address.
import random { Rng }
import server/scenarios { TestClient, checkpoint, kill, start }
import ./helpers/users { accept, email_of, id_of, invite, mailed_code, signed_in }
import ./main { play }
import ./people
import ./roles { Role }
import ./guides

with scenarios

const names: List<Text> = ["ann", "bo", "cy", "di", "ed"]
const guide_count = 2

// `sender` is none once they've accepted. `link` is the one that works, if any does.
data Entry {
  role: Role = :member,
  sender: Text? = none,
  link: Text? = none,
  guide: Int? = none,
  is_disabled: Bool = false,
}

type Book { entries: Map<Text, Entry> = Map(), mailed: List<Text> = [] }

// Returns how many ended.
fn Book.end_those_sent_by(edit self, sender: Str) -> Int {
  size = @entries.size
  @entries.retain((_, entry) => entry.sender != sender)
  size - @entries.size
}

fn Book.note_mail(edit self, sender: Str, name: Str, link: Str) {
  edit entry = @entries.get_or_insert(name, Entry {})
  (entry.sender, entry.link) = (Text(sender), Text(link))
  @mailed.push(link)
}

fn Book.tie(edit self, guide: Int, name: Str) {
  @entries.retain((other, it) => {
    other == name or it.guide != guide or it.sender is none or it.role is not :member
  })

  for other in @entries.keys() {
    if @entries[other].guide == guide { @entries[other].guide = none }
  }

  @entries[name].guide = guide
}

type Action = invite(Role) | give_sign_in(guide: Int) | set_role(Role) | disable | enable | withdraw

// Makes the call, and notes what it should do. If it's refused, this fails before it notes
// anything.
fn act(edit book: Book, caller: Str, name: Str, action: Action) {
  (client, since) = (signed_in(caller), checkpoint())
  match action {
    :invite(role) => {
      book.note_mail(caller, name, invite(client, name, role))
      book.entries[name].role = role
    }
    :give_sign_in(guide) => {
      if client.send(Server.people.invite_guide(guide, email_of(name))) is :invited {
        book.note_mail(caller, name, mailed_code(name, since))
      }

      book.tie(guide, name)
    }
    :set_role(role) => {
      told = client.send(Server.people.set_role(id_of(client, name), role))
      is_lower = role.rank() < book.entries[name].role.rank()
      ended: Int? = if is_lower { book.end_those_sent_by(name) } else { none }
      expect told == ended
      edit entry = book.entries[name]
      entry.role = role
      if entry.sender is not none { entry.sender = Text(caller) }
    }
    :disable => {
      told = client.send(Server.people.set_disabled(id_of(client, name), true))
      expect told == book.end_those_sent_by(name)
      edit entry = book.entries[name]
      (entry.is_disabled, entry.link) = (true, none)
    }
    :enable => {
      told = client.send(Server.people.set_disabled(id_of(client, name), false))
      expect told is none
      book.entries[name].is_disabled = false
    }
    :withdraw => {
      client.send(Server.people.withdraw(id_of(client, name)))
      book.entries.retain((other, _) => other != name)
    }
  }
}

fn random_action(edit rng: Rng) -> Action {
  role = rng.choice([Role.member, :member, :clerk, :officer, :officer]) else never
  guide = rng.between(1, guide_count)
  actions: List<Action> = [
    :invite(role), :invite(role), :give_sign_in(guide), :give_sign_in(guide), :set_role(role),
    :set_role(role), :disable, :enable, :withdraw,
  ]

  rng.choice(actions) else never
}

fn follow_link(edit book: Book, link: Str) {
  holder = book.entries.keys().first_where(name => book.entries[name].link == link)
  expect accept(link) == (holder is not none)
  if holder is some(name) {
    edit entry = book.entries[name]
    (entry.sender, entry.link) = (none, none)
  }
}

fn take_step(edit book: Book, edit rng: Rng) {
  if rng.chance(0.15) {
    return follow_link(edit book, rng.choice(book.mailed) else return)
  }

  if rng.chance(0.03) {
    kill()
    return start([])
  }

  staff = book.entries.keys().filter(name => {
    entry = book.entries[name]
    entry.role is not :member and entry.sender is none and not entry.is_disabled
  })

  (caller, name) = (rng.choice(staff) else never, rng.choice(names) else never)
  action = random_action(edit rng)
  if not book.entries.has(name) and action is not (:invite(_) | :give_sign_in(_)) { return }
  act(edit book, caller, name, action) catch e {
    // A refusal has to be the server's own, and nothing may stop an officer from removing another.
    expect e.kind is :invalid | :forbidden
    if action is :disable | :set_role(_) {
      expect caller == name or book.entries[caller].role is not :officer
    }
  }
}

fn expect_same_people(book: Book, officer: TestClient) {
  everyone = officer.send(Server.people.list())
  expect everyone.size == book.entries.size
  for name, entry in book.entries {
    shown = everyone.first_where(it => it.email == email_of(name)) else panic("they aren't listed")
    expect (shown.role, shown.guide, shown.is_invited, shown.is_disabled)
      == (entry.role, entry.guide, entry.sender is not none, entry.is_disabled)
  }

  for guide in 1..=guide_count {
    expect officer.send(Server.guides.profile(guide)).has_sign_in
      == book.entries.any((_, entry) => entry.guide == guide)
  }
}

test "People has just those on the paper list, and only their latest links work" (seed: u64) {
  set_time_limit(120s)
  play(() => {
    var rng = random.new(seed), book = Book {}
    book.entries["admin"] = Entry { role: :officer }
    for guide in 1..=guide_count {
      _ = signed_in("admin").send(Server.guides.add("Guide {guide}", []))
    }

    for (name, role) in [("ann", Role.officer), ("bo", :clerk)] {
      act(edit book, "admin", name, :invite(role))
      follow_link(edit book, book.mailed.last() else never)
    }

    for _ in 0..40 {
      take_step(edit book, edit rng)
      expect_same_people(book, signed_in("admin"))
    }

    for link in copy book.mailed { follow_link(edit book, link) }
  })
}
