// The dialog for changing show: a number to type, and the shows that have been begun or won.
import fields
import extra/data_table
import widgets/dialog
import ./clock
import ./prizes { Prize }
import ./saved
import ./session
import ./shows { ShowNumber, last_show, parse_number }

data Row { number: ShowNumber, prizes: Int, best_seconds: u32? }
Row is fields.Fields

fn row_of(number: ShowNumber) -> Row? {
  kept = try saved.of(number)

  // A game that has just been won is still on the stage, though its save has begun again.
  progress = if number == session.show_number { session.game.progress() } else { kept.progress }
  Row {
    number,
    prizes: Prize.all.count(prize => progress.collected.has(prize)),
    best_seconds: kept.best_seconds,
  }
}

pub view ShowPicker(on.close) {
  var typed = ""
  var is_refused = false

  fn pick(number: ShowNumber) {
    session.open(number)
    on.close()
  }

  fn pick_typed() {
    if parse_number(@typed) is some(number) { pick(number) } else { @is_refused = true }
  }

  <dialog.Dialog aria-label="Shows" style.width="20rem" on.close={on.close()}>
    <div class="stack">
      <header>
        <h2>"Shows"</h2>
        <button type="button" class="ghost small" on.click={on.close()}>"Close"</button>
      </header>
      <form on.submit={pick_typed()}>
        <label>
          "Show number"
          <input
            autofocus
            inputmode="numeric"
            autocomplete="off"
            placeholder="1 to {last_show}"
            aria-invalid={@is_refused}
            value={edit @typed}
            on.input={@is_refused = false}
          />
        </label>
        <button class="primary">"Open"</button>
      </form>
      if @is_refused {
        <p role="alert" class="danger">"Type a whole number from 1 to {last_show}."</p>
      }
      <BegunShows on.pick={pick(value)}/>
    </div>
  </dialog.Dialog>
}

view BegunShows(on.pick: ShowNumber) {
  live rows = List.filled_by(last_show, i => i + 1).filter_map(number => row_of(number))

  // These widths fit the smallest phone.
  live columns = [
    data_table.column("number", "Show", sortable: false, width: 96),
    data_table.column("prizes", "Prizes", sortable: false, width: 70),
    data_table.column("best_seconds", "Best", sortable: false, width: 66),
  ]

  live table = data_table.table(@rows, row => "{row.number}", @columns, is_paged: false)

  <data_table.Table
    table={@table}
    label="Shows that you've begun or won"
    empty="Shows that you begin will be listed here."
    cards={false}
    style.max-height="45dvh"
  >
    view cell(row, field) {
      match field {
        "number" => {
          <button
            type="button"
            class="link row-link"
            aria-current={if row.number == session.show_number { "true" }}
            on.click={on.pick(row.number)}
          >
            "Show {row.number}"
          </button>
        }
        "prizes" => "{row.prizes} of {Prize.all.size}"
        else => if row.best_seconds is some(best) { "{clock.format(best)}" } else { "None" }
      }
    }
  </data_table.Table>
}
