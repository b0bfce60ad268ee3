// The scans so far, newest first.
import fields
import extra/data_table
import ../replay
import ../words

data Entry { step: Int, clock: Text, scan: Text }

Entry is fields.Fields

// These are for this step and each one before it.
fn entries_from(latest: Int) -> List<Entry> {
  var entries = List<Entry>()
  for step in reverse 1..=latest {
    scan = words.describe_scan(replay.night, step)
    entries.push(Entry { step, clock: replay.night.show_step(step), scan })
  }

  entries
}

pub view ScanTable() {
  live entries = entries_from(replay.step)
  live columns = [
    data_table.column("clock", "Time", sortable: false, width: 64),
    data_table.column("scan", "Scan", sortable: false),
  ]
  live table = data_table.table(@entries, row => "{row.step}", @columns, is_paged: false)

  <div class="scans">
    <data_table.Search table={@table} label="Search the scans"/>
    <data_table.Table
      table={@table}
      label="Scans"
      empty="Nothing has been scanned yet."
      cards={false}
      class="log"
    >
      view cell(row, field) {
        if field == "clock" {
          <button class="link" aria-label="Go to {row.clock}" on.click={replay.seek_step(row.step)}>
            {row.clock}
          </button>
        } else {
          <span class="scan">{row.scan}</span>
        }
      }
    </data_table.Table>
  </div>
}
