// The basket, with each variety's sowing days and a chart of when it flowers.
import extra/term_ui as ui
import extra/tui { Style }
import ./browser { Browser }
import ./chart { Chart, next_year_mark, this_year_mark }
import ./planting { Planting }

pub const list_name = "basket"

// This holds "May 30-Jun 12, 2027". Days that run through New Year need more.
const min_sowing_columns = 19

// The name and the chart each take `shared` columns.
data Widths { sowing: Size, shared: Size }

pub fn show(edit browser: Browser) {
  count = browser.basket.plantings.size
  if count == 0 {
    return ui.panel("Basket", height: :percent(36), padding: (1, 0), () => {
      ui.text("Empty. Move right to a variety, and press Enter to choose it.", style: Style {
        dim: true,
      })
    })
  }

  title =
    "Basket of {count}: {this_year_mark} flowers this season, {next_year_mark} flowers the next"
  ui.panel(
    title,
    height: :percent(36),
    padding: (1, 0),
    () => ui.with_size((columns, _) => plantings(edit browser, columns)),
  )
}

fn plantings(edit browser: Browser, columns: Size) {
  basket = browser.basket
  widths = widths_for(basket.plantings, columns)
  chart = Chart.new(basket.plantings, basket.garden.season, widths.shared)
  ui.row(gap: 1, style: Style { dim: true }, () => cells("Variety", "Sow", chart.months(), widths))

  row = ui.list(list_name, basket.plantings.size, browser.basket_row, i => {
    planting = basket.plantings[i]
    ui.row(
      gap: 1,
      () => cells(planting.variety.title(), planting.sowing.dates(), chart.bar(planting), widths),
    )
  })

  browser.move_in_basket(row)

  if ui.is_pressed(:char('x')) or ui.is_pressed(:delete) or ui.is_pressed(:backspace) {
    browser.remove_basket_row()
  }
}

fn widths_for(chosen: [Planting], columns: Size) -> Widths {
  var sowing = min_sowing_columns
  for planting in chosen { sowing = max(sowing, planting.sowing.dates().size) }

  // The gaps and a scrollbar take three columns.
  Widths { sowing, shared: max(columns - sowing - 3, 0) / 2 }
}

fn cells(name: Str, sowing: Str, flowering: Str, widths: Widths) {
  ui.label(name, width: :fixed(widths.shared))
  ui.label(sowing, width: :fixed(widths.sowing))
  ui.label(flowering, width: :fixed(widths.shared))
}
