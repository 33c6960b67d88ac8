// The latest count as a space-time diagram, with its ledger.
import extra/data_table { Query }
import ../sea/survey { Survey }
import ../timeline/ledger { Ledger, Sheet }
import ./state

pub var is_open = false

pub view Toggle() {
  <button class="ghost small" aria-expanded={@is_open} on.click={@is_open = not @is_open}>
    "Timeline"
  </button>
}

pub view Timeline() {
  live ledger = state.world.survey.map(latest => Ledger.of_census(latest))

  <section class="timeline" aria-label="The timeline">
    if @ledger is some(ledger) {
      <h2>"The census's cut"</h2>
      if ledger.sum is some(sum) { <p class="sum">{sum}</p> }
    } else {
      <p class="empty">"Touch an island to draw its timeline."</p>
    }
  </section>
  if @ledger is some(ledger) {
    <section class="ledger" aria-label="The ledger">
      <Table label="Islands" sheet={ledger.islands}/>
      <Table label="Channels" sheet={ledger.channels}/>
    </section>
  }
}

view Table(label: Str, sheet: Sheet) {
  live headings = sheet.headings
  live columns = @headings.map(heading => data_table.column(heading, heading, has_data: false))
  live one_page = Query { page_size: sheet.rows.size }
  live table = data_table.table(sheet.rows, row => row.cells[0], @columns, @one_page)

  <data_table.Table table={@table} label={label} cards={false}>
    view cell(row, heading) {
      {row.cells[@headings.find(heading) else panic("a column is named by its heading")]}
    }
  </data_table.Table>
}
