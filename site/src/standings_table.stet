// Every house of a poll, to search, filter and sort.
import locale
import extra/data_table { DataTable, FilterOption }
import ../../share/terms { Standing }
import ../../src/progress { HouseStanding }
import ./badges { StandingBadge }

pub view StandingsTable(poll_id: Text, houses: List<HouseStanding>) {
  live standings = Standing.all.map(it => FilterOption { value: it.name, label: it.label })
  live columns = [
    data_table.column("address", "House"),
    data_table.column("code", "Code"),
    data_table.column("standing", "Standing", filter: true, options: @standings),
    data_table.column("replaced_by", "Replaced by"),
    data_table.column("last_visit", "Last visit"),
    data_table.column("last_visitor", "By"),
    data_table.column("attempts", "Failed attempts", numeric: true),
  ]
  live table = data_table.table(houses, house => house.id, @columns)

  <DataTable table={@table} label="Houses">
    view cell(house, field) {
      match field {
        "address" if house.standing is not :waiting => {
          <a class="row-link" href="/polls/{poll_id}/houses/{house.id}">{house.address}</a>
        }
        "standing" => <StandingBadge standing={house.standing}/>
        "last_visit" => "{house.last_visit.map(day => locale.date(day)) else ""}"
        else => "{@table.cell_text(house, field)}"
      }
    }
  </DataTable>
}
