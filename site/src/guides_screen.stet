// Everyone in the register, and the clerk's form for adding someone.
import icons { Icon }
import extra/data_table { DataTable, column }
import widgets/dialog
import widgets/toasts
import ../../share/languages { Language }
import ../../src/account
import ../../src/guides
import ../../src/state { UserName }
import ./guide_name { GuideLink }
import ./language_picker { LanguagePicker }
import ./layout { Field, Shell }

view GuidesScreen() at "/guides" in Shell {
  live me = await Server.account.me()
  live everyone = await Server.guides.list()
  live columns = [
    column("name", "Guide", also_shows: ["number"]),
    column("languages", "Languages", sortable: false, cell_class: "languages wrap"),
    column("driven", "Drives", cell_class: "driven", searchable: false),
    column("named", "By name", cell_class: "named", searchable: false),
  ]
  live table = data_table.table(@everyone, guide => "{guide.number}", @columns)
  var is_adding = false

  <title>"Guides"</title>
  <header>
    <hgroup>
      <h1>"Guides"</h1><p>"With the drives that each has had in the last 30 days."</p>
    </hgroup>
    if @me.is_staff {
      <button class="primary" on.click={@is_adding = true}>
        <Icon name={icons.plus}/>"Add a guide"
      </button>
    }
  </header>
  <DataTable table={@table} label="All guides" empty="No guides have been added yet.">
    view cell(guide, field) {
      match field {
        "name" => <span class="row tight">
          <GuideLink number={guide.number} name={guide.name}/>
          if guide.has_left { <span class="badge">"Left"</span> }
        </span>
        else => "{@table.cell_text(guide, field)}"
      }
    }
  </DataTable>
  if @is_adding { <NewGuideDialog on.close={@is_adding = false}/> }
}

view NewGuideDialog(on.close) {
  var spoken: List<Language> = []

  fn add(name: UserName) {
    number = await Server.guides.add(name, @spoken)
    toasts.show("{name} is No. {number}.", kind: :success)
    await on.close()
  }

  <dialog.Dialog aria-label="New guide" on.close={on.close()}>
    <h2>"New guide"</h2>
    // allow(unchecked-edit): This only adds a guide, and shows nothing that's saved.
    <form on.submit={await add(form)}>
      <Field label="Name" name="name" required autocomplete="off" autofocus/>
      <LanguagePicker label="Languages they speak" chosen={@spoken} on.change={@spoken = value}/>
      <footer>
        <button type="button" on.click={on.close()}>"Close"</button>
        <button class="primary">"Add to the line"</button>
      </footer>
    </form>
  </dialog.Dialog>
}
