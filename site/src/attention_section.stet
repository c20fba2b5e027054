// The drives that need attention, each leading to the day where it can be dealt with.
import extra/data_table { Query, ServerPage, column }
import ../../src/attention { Item }
import ./drive_link { DriveLink }
import ./guide_name { GuideName }

pub view AttentionSection(found: ServerPage<Item>, query: Query, on.query: Query) {
  live columns = [
    column("drive", "Drive", has_data: false),
    column("guide", "Guide", has_data: false),
    column("party", "Visitors", sortable: false, cell_class: "wrap"),
    column("why", "Why", has_data: false),
  ]
  live table = data_table.table(
    found.rows,
    item => "{item.number}",
    @columns,
    query,
    server_total: found.total,
    is_loading: found.query != query,
    on.query: on.query(value),
  )

  <section class="attention stack screen-only">
    <h2>"{found.total.with_noun("drive needs", "drives need")} attention"</h2>
    <data_table.Table table={@table} label="Drives that need attention">
      view cell(item, field) {
        match field {
          "drive" => <DriveLink need={item.need}/>
          "guide" => <GuideName number={item.guide.number} name={item.guide.name}/>
          "party" => "{item.party}"
          else => <span class="badge warning">
            if item.is_marked { "No fee" } else { "Not marked" }
          </span>
        }
      }
    </data_table.Table>
    if @table.page_count > 1 or query != Query {} { <data_table.Footer table={@table}/> }
  </section>
}
