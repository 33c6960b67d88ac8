// Digs a channel by naming its ends, for someone who can't drag.
import icons { Icon }
import widgets/dialog
import ../sea/chart { Isle }
import ./state

pub view Dig() {
  var is_open = false

  <button class="ghost small" aria-label="Dig a channel" on.click={@is_open = true}>
    <Icon name={icons.shovel}/>
    <span class="wide-only">"Dig a channel"</span>
  </button>
  if @is_open { <Form on.close={@is_open = false}/> }
}

view Form(on.close) {
  var from = Isle.lantern
  var to = Isle.eider

  fn dig() {
    state.open(chart.link(@from, @to))
    on.close()
  }

  <dialog.Dialog class="digging" aria-label="A new channel" on.close={on.close()}>
    <form on.submit={dig()}>
      <h2>"A new channel"</h2>
      <End label="From" isle={edit @from}/>
      <End label="To" isle={edit @to}/>
      <footer>
        <button type="button" on.click={on.close()}>"Cancel"</button>
        <button class="primary" disabled={@from == @to}>"Dig it"</button>
      </footer>
    </form>
  </dialog.Dialog>
}

view End(label: Str, edit isle: Isle) {
  <label>
    {label}
    <select value={edit @isle}>
      for choice in Isle.all { <option value={choice.name}>{choice.title}</option> }
    </select>
  </label>
}
