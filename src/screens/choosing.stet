// The list of lessons, from which a learner chooses what to drill.
import extra/term_ui as ui
import ../app { App }
import ../lessons { Row }

const columns = [
  ui.TableColumn { title: "Lesson" },
  ui.TableColumn { title: "Sentences", width: :fixed(9), align: :right },
  ui.TableColumn { title: "New", width: :fixed(5), align: :right },
  ui.TableColumn { title: "Due", width: :fixed(5), align: :right },
]

pub fn show(edit app: App) {
  :lessons(list) = edit app.screen else panic("the lessons aren't listed")
  ui.panel("Lessons", height: :fill, padding: (1, 0), () => {
    list.selected = ui.table_list(
      "lessons",
      columns,
      list.rows.size,
      list.selected,
      (row, column) => {
        ui.label(cell_text(list.rows[row], column), align: columns[column].align)
      },
    )
  })

  if ui.is_pressed(:enter, help: "drill") {
    (cards, order) = (copy list.rows[list.selected].cards, list.order)
    app.perform(state => state.start_drill(cards, order))
  }

  if ui.is_pressed(:escape, help: "menu") { app.screen = :home }
}

fn cell_text(row: Row, column: Size) -> Text {
  match column {
    0 => row.title
    1 => "{row.cards.size}"
    2 => "{row.new}"
    else => "{row.due}"
  }
}
