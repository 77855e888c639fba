import fields
import extra/data_table
import ../rules/code { Standard }
import ../rules/compliance { Verdict }
import ../rules/envelope { Site }
import ../rules/wording

data Row {
  standard: Text,
  limit: Text,
  existing: Text,
  proposed: Text,
  miss: Text,
  verdict: Verdict,
}

pub Row is fields.Fields

const columns = [
  data_table.column("standard", "Standard", sortable: false),
  data_table.column("limit", "Limit", sortable: false, numeric: true),
  data_table.column("existing", "Existing", sortable: false, numeric: true),
  data_table.column("proposed", "Proposed", sortable: false, numeric: true),
  data_table.column("miss", "Breach", sortable: false, numeric: true),
  data_table.column("verdict", "Result", sortable: false, cell_class: "wrap"),
]

fn row_for(site: Site, standard: Standard) -> Row {
  bound = if standard.is_setback() { "min" } else { "max" }
  Row {
    standard: standard.title,
    limit: "{bound} {standard.show(site.district.limit(standard))}",
    existing: standard.show(compliance.existing(site, standard)),
    proposed: standard.show(compliance.proposed(site, standard)),
    miss: wording.miss(site, standard),
    verdict: compliance.verdict(site, standard),
  }
}

pub view ComplianceTable(site: Site) {
  live rows = Standard.all.map(standard => row_for(site, standard))
  live table = data_table.table(@rows, row => row.standard, columns)

  <div class="compliance">
    <data_table.Table table={@table} label="Compliance" cards={false}>
      view cell(row, field) {
        if field == "verdict" {
          <span class="verdict {row.verdict.name}">{row.verdict.label}</span>
        } else {
          "{@table.cell_text(row, field)}"
        }
      }
    </data_table.Table>
  </div>
}
