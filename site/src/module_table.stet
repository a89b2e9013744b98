// A show's modules, to sort and search.
import fields
import extra/data_table { DataTable }
import ../../src/boards { Board }
import ./addresses { sheet_address }
import ./progress { ModuleBadge, waiting_on }

data ModuleRow { id: Text, place: Int, name: Text, owner: Text, unsigned: Int, waiting_on: Text }

ModuleRow is fields.Fields

fn rows_of(board: Board) -> List<ModuleRow> {
  List.filled_by(board.sheets.size, i => {
    sheet = board.sheets[i]
    ModuleRow {
      id: sheet.module.id,
      place: i + 1,
      name: sheet.module.design.name,
      owner: sheet.owner,
      unsigned: sheet.lines.count(line => line.status is not :approved),
      waiting_on: waiting_on(sheet.lines).join("; "),
    }
  })
}

pub view ModuleTable(board: Board) {
  live columns = [
    data_table.column("place", "No.", width: 80),
    data_table.column("name", "Module"),
    data_table.column("owner", "Owner", filter: true),
    data_table.column("unsigned", "Status", searchable: false),
    data_table.column("waiting_on", "Waiting on"),
  ]
  live table = data_table.table(rows_of(board), row => row.id, @columns, default_sort: "place")

  <DataTable table={@table} label="Modules">
    view cell(row, field) {
      match field {
        "name" => <a class="row-link" href={sheet_address(board.id, row.id)}>{row.name}</a>
        "unsigned" => if board.sheets.get(row.place - 1) is some(sheet) {
          <ModuleBadge sheet={sheet}/>
        }
        else => "{@table.cell_text(row, field)}"
      }
    }
  </DataTable>
}
