// The latest count as a space-time diagram, with its ledger.
import extra/data_table { Query }
import ../timeline/diagram { Diagram }
import ../timeline/ledger { Ledger, Sheet }
import ./drawing { Drawing }
import ./state

pub var is_open = false

pub view Toggle() {
  <button class="ghost small" aria-expanded={@is_open} on.click={@is_open = not @is_open}>
    "Timeline"
  </button>
}

pub view Timeline() {
  live ledger = state.world.survey.map(latest => Ledger.of_census(latest))
  live diagram = state.world.survey.map(latest => Diagram.of_census(latest))

  <section class="timeline" aria-label="The timeline">
    if @diagram is some(diagram) {
      <header>
        <h2>"The census's cut"</h2>
        <Key/>
      </header>
      <Drawing diagram={diagram}/>
      <p class="sum">{@ledger?.sum else ""}</p>
    } else {
      <p class="empty">"Touch an island to draw its timeline."</p>
    }
  </section>
  if @ledger is some(ledger) {
    <section class="ledger" aria-label="The ledger">
      <Table label="Islands" sheet={ledger.islands}/>
      <Table label="Channels" sheet={ledger.channels}/>
    </section>
  }
}

view Key() {
  <ul class="key" aria-label="The timeline's key">
    <li class="uncounted">"before"</li>
    <li class="cutting">"the cut"</li>
    <li class="counted">"after"</li>
    <li class="marker">"marker"</li>
    <li class="frozen">"recorded in a channel"</li>
  </ul>
}

view Table(label: Str, sheet: Sheet) {
  live headings = sheet.headings
  live columns = @headings.map(heading => data_table.column(heading, heading, has_data: false))
  live one_page = Query { page_size: sheet.rows.size }
  live table = data_table.table(sheet.rows, row => row.cells[0], @columns, @one_page)

  <data_table.Table table={@table} label={label} cards={false}>
    view cell(row, heading) {
      {row.cells[@headings.find(heading) else panic("a column is named by its heading")]}
    }
  </data_table.Table>
}
