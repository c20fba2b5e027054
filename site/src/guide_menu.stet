// What the staff can do to a guide's entry.
import editing { Draft }
import icons { Icon }
import widgets/dialog
import widgets/menus { Menu, MenuItem }
import widgets/toasts
import ../../src/guides { Profile }
import ../../src/leaving
import ../../src/people
import ./layout { Field }

pub view GuideMenu(guide: Profile, is_officer: Bool) {
  var is_renaming = false
  var is_inviting = false

  fn take_off() {
    is_sure = await dialog.confirm(
      "Take {guide.name} off the line?",
      detail: "They'll get no more drives. If they're put back, they won't have the turns that have gone by.",
      accept: "Take them off",
      is_destructive: true,
    )
    if is_sure { await Server.leaving.take_off(guide.number) }
  }

  <Menu>
    view label() { "Manage" <Icon name={icons.chevron_down}/> }
    <MenuItem on.click={@is_renaming = true}>"Correct the name"</MenuItem>
    <MenuItem on.click={@is_inviting = true}>
      if guide.has_sign_in { "Replace the sign-in" } else { "Give a sign-in" }
    </MenuItem>
    if is_officer and guide.has_left {
      <MenuItem on.click={await Server.leaving.put_back(guide.number)}>
        "Put back in the line"
      </MenuItem>
    } else if is_officer {
      <MenuItem on.click={await take_off()}>"Take off the line"</MenuItem>
    }
  </Menu>
  if @is_renaming {
    <RenameDialog guide={guide} on.close={@is_renaming = false}/>
  }
  if @is_inviting {
    <SignInDialog guide={guide} is_officer={is_officer} on.close={@is_inviting = false}/>
  }
}

view RenameDialog(guide: Profile, on.close) {
  var draft = Draft.of(guide.name)

  <dialog.Dialog aria-label="Correct the name" on.close={on.close()}>
    <h2>"Correct the name"</h2>
    <form
      edits={edit @draft}
      key={guide.number}
      on.submit={
        await Server.guides.rename(guide.number, form)
        on.close()
      }
    >
      <Field label="Name" value={edit @draft} required autofocus/>
      <footer>
        <button type="button" on.click={on.close()}>"Close"</button>
        <button class="primary">"Save"</button>
      </footer>
    </form>
  </dialog.Dialog>
}

view SignInDialog(guide: Profile, is_officer: Bool, on.close) {
  <dialog.Dialog aria-label="A sign-in for {guide.name}" on.close={on.close()}>
    <h2>"A sign-in for {guide.name}"</h2>
    <form
      on.submit={
        given = await Server.people.invite_guide(guide.number, form)
        message = match given {
          :invited => "An invitation is on its way to {guide.name}."
          :tied => "That account is now tied to {guide.name}."
        }

        toasts.show(message, kind: :success)
        on.close()
      }
    >
      <p class="muted">
        "They'll be emailed a link to choose a password."
        if is_officer {
          " If the address already has an account in use, that's tied to them instead, and no mail is sent."
        }
        if guide.has_sign_in {
          " If their old sign-in is a member's open invitation, it will end. Any other will be tied to no guide."
        }
      </p>
      <Field label="Their email" name="email" type="email" required autocomplete="off" autofocus/>
      <footer>
        <button type="button" on.click={on.close()}>"Close"</button>
        <button class="primary">
          if is_officer { "Give the sign-in" } else { "Send the invitation" }
        </button>
      </footer>
    </form>
  </dialog.Dialog>
}
