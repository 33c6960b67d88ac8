// The latest count as a space-time diagram, with its ledger.
import page
import extra/data_table { Query }
import ../rules/channel { Link }
import ../sea/survey { Method }
import ../timeline/diagram { Diagram }
import ../timeline/ledger { Ledger, Sheet }
import ./drawing { Drawing }
import ./state

pub var is_open = false

pub view Toggle() {
  <button
    class="ghost small timeline-toggle"
    aria-expanded={@is_open}
    on.click={@is_open = not @is_open}
  >
    "Timeline"
  </button>
}

table heading(method: Method) -> Str {
  :census => "The census's cut"
  :naive  => "The clerk's cut"
}

pub view Timeline() {
  live method = state.enlarged else :census
  live ledger = state.world.survey.map(latest => Ledger.of(latest, @method))
  live diagram = state.world.survey.map(latest => Diagram.of(latest, @method))
  live chosen = if @ledger?.channels.rows.any(row => row.link == state.chosen) == true {
    state.chosen
  } else {
    none
  }

  // In a small window it's the page that scrolls, and that stays where the person has put it.
  task reveal_chosen_row {
    restart on @chosen, @method

    await next_draw()
    box = page.rect(".ledger") else return
    row = page.rect("#chosen-row") else return
    if row.y - row.height < box.y or row.y + row.height > box.y + box.height {
      Window.scroll_into_view("chosen-row")
    }
  }

  <section class="timeline" aria-label="The timeline">
    if @diagram is some(diagram) {
      <header>
        <h2>{heading(@method)}</h2>
        <Key method={@method}/>
      </header>
      <Drawing diagram={diagram} chosen={@chosen}/>
      <p class="sum">{@ledger?.sum else ""}</p>
    } else {
      <p class="empty">"Touch an island to draw its timeline."</p>
    }
  </section>
  if @ledger is some(ledger) {
    <section class="ledger" aria-label="The ledger" on.keydown.escape={state.choose(none)}>
      <Table label="Islands" sheet={ledger.islands}/>
      <Table label="Channels" sheet={ledger.channels}/>
    </section>
  }
}

view Key(method: Method) {
  <ul class="key" aria-label="The timeline's key">
    <li class="uncounted">"before"</li>
    <li class="cutting">"the cut"</li>
    <li class="counted">"after"</li>
    match method {
      :census => {
        <li class="marker">"marker"</li>
        <li class="frozen">"recorded in a channel"</li>
      }
      :naive => {
        <li class="doubled">"gained"</li>
        <li class="missed">"lost"</li>
      }
    }
  </ul>
}

view Table(label: Str, sheet: Sheet) {
  live headings = sheet.headings
  live columns = @headings.map(text => data_table.column(text, text, has_data: false))
  live one_page = Query { page_size: sheet.rows.size }
  live table = data_table.table(sheet.rows, row => row.cells[0], @columns, @one_page)

  <data_table.Table table={@table} label={label} cards={false}>
    view cell(row, field) {
      column = @headings.find(field) else panic("a column is named by its heading")
      if column == 0 and row.link is some(link) {
        <Chooser link={link} name={row.cells[0]}/>
      } else {
        {row.cells[column]}
      }
    }
  </data_table.Table>
}

view Chooser(link: Link, name: Str) {
  live is_chosen = state.chosen == link

  <button
    class="plain row-link"
    id={if @is_chosen { "chosen-row" } else { none }}
    aria-current={if @is_chosen { "true" } else { none }}
    on.click={state.choose(link)}
  >
    {name}
  </button>
}
