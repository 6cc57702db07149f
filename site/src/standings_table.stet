// Every house of a poll, to search, filter and sort.
import browser
import icons { Icon }
import locale
import extra/data_table { DataTable, FilterOption }
import ../../share/terms { Standing }
import ../../src/progress { HouseStanding }
import ../../src/results
import ./badges { StandingBadge }

pub view StandingsTable(poll_id: Text, houses: List<HouseStanding>) {
  live standings = Standing.all.map(it => FilterOption { value: it.name, label: it.label })
  live columns = [
    data_table.column("address", "House"),
    data_table.column("code", "Code"),
    data_table.column("standing", "Standing", filter: true, options: @standings),
    data_table.column("replaced_by", "Replaced by"),
    data_table.column("last_visit", "Last visit"),
    data_table.column("last_visitor", "By"),
    data_table.column("attempts", "Failed attempts", numeric: true),
  ]
  live table = data_table.table(houses, house => house.id, @columns)

  <DataTable table={@table} label="Houses">
    view buttons() {
      <button on.click={await download(poll_id)}><Icon name={icons.download}/>"Download"</button>
    }
    view cell(house, field) {
      match field {
        "address" if house.standing is not :waiting => {
          <a class="row-link" href="/polls/{poll_id}/houses/{house.id}">{house.address}</a>
        }
        "standing" => <StandingBadge standing={house.standing}/>
        "last_visit" => "{house.last_visit.map(day => locale.date(day)) else ""}"
        else => "{@table.cell_text(house, field)}"
      }
    }
  </DataTable>
}

// Without the mark at its start, Excel garbles the file's accented letters.
fn download(poll_id: Text) {
  sheet = await Server.results.sheet(poll_id)
  Files.download(File(["\u{feff}{sheet}"], "houses.csv"))
}
