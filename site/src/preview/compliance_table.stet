import fields
import extra/data_table
import ../rules/compliance { Verdict }
import ../rules/envelope { Site }
import ../rules/tabulation
import ../rules/wording

data Row {
  standard: Text,
  limit: Text,
  existing: Text,
  proposed: Text,
  miss: Text,
  verdict: Verdict,
}

pub Row is fields.Fields

const columns = [
  data_table.column("standard", "Standard", sortable: false, cell_class: "wrap"),
  data_table.column("limit", "Limit", sortable: false, numeric: true),
  data_table.column("existing", "Existing", sortable: false, numeric: true),
  data_table.column("proposed", "Proposed", sortable: false, numeric: true),
  data_table.column("miss", "Breach", sortable: false, numeric: true),
  data_table.column("verdict", "Result", sortable: false, cell_class: "wrap"),
]

fn shown(site: Site, row: tabulation.Row) -> Row {
  standard = row.standard
  bound = if standard.is_setback() { "min" } else { "max" }
  note = if standard == :coverage and site.leaves_porches_out() { ", porches left out" } else { "" }
  Row {
    standard: "{standard.title}{row.part.suffix}{note}",
    limit: "{bound} {standard.show(row.limit)}",
    existing: if row.part == :new_work { "—" } else { standard.show(row.existing) },
    proposed: standard.show(row.proposed),
    miss: wording.miss(row),
    verdict: row.verdict,
  }
}

pub view ComplianceTable(site: Site) {
  live rows = tabulation.all_rows(site).map(row => shown(site, row))

  // One page holds every row. A table with no pages would draw only the rows that are in view.
  live query = data_table.Query { page_size: @rows.size }
  live table = data_table.table(@rows, row => row.standard, columns, query: @query)

  <div class="compliance">
    <data_table.Table table={@table} label="Compliance" cards={false}>
      view cell(row, field) {
        if field == "verdict" {
          <span class="verdict {row.verdict.name}">{row.verdict.label}</span>
        } else {
          "{@table.cell_text(row, field)}"
        }
      }
    </data_table.Table>
  </div>
}
