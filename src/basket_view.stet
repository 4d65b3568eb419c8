// The basket, with each variety's sowing days and a chart of when it flowers.
import extra/term_ui as ui
import extra/tui { Style }
import ./browser { Browser }
import ./chart { Chart, next_year_mark, this_year_mark }

pub const list_name = "basket"

// This holds "May 30-Jun 12, 2027".
const sowing_columns = 19

pub fn show(edit browser: Browser) {
  count = browser.basket.plantings.size
  if count == 0 {
    return ui.panel("Basket", height: :percent(36), padding: (1, 0), () => {
      ui.text("Empty. Move right to a variety, and press Enter to choose it.", style: Style {
        dim: true,
      })
    })
  }

  title =
    "Basket of {count}: {this_year_mark} flowers this season, {next_year_mark} flowers the next"
  ui.panel(
    title,
    height: :percent(36),
    padding: (1, 0),
    () => ui.with_size((columns, _) => plantings(edit browser, columns)),
  )
}

fn plantings(edit browser: Browser, columns: Size) {
  basket = browser.basket

  // The gaps and a scrollbar take three columns. The name and the chart share what's left.
  width = max(columns - sowing_columns - 3, 0) / 2
  chart = Chart.new(basket.plantings, basket.garden.season, width)
  ui.row(gap: 1, style: Style { dim: true }, () => cells("Variety", "Sow", chart.months(), width))

  row = ui.list(list_name, basket.plantings.size, browser.basket_row, i => {
    planting = basket.plantings[i]
    ui.row(
      gap: 1,
      () => cells(planting.variety.title(), planting.sowing.dates(), chart.bar(planting), width),
    )
  })

  browser.move_in_basket(row)

  if ui.is_pressed(:char('x')) or ui.is_pressed(:delete) or ui.is_pressed(:backspace) {
    browser.remove_basket_row()
  }
}

fn cells(name: Str, sowing: Str, flowering: Str, width: Size) {
  ui.label(name, width: :fixed(width))
  ui.label(sowing, width: :fixed(sowing_columns))
  ui.label(flowering, width: :fixed(width))
}
