// The basket, with each variety's sowing days and a chart of when it flowers. The growing plants
// follow the choices.
import extra/term_ui as ui
import extra/tui { Style }
import ./basket { Basket }
import ./browser { Browser }
import ./chart { Chart, next_year_mark, this_year_mark }
import ./garden { Garden }
import ./plant_text
import ./planting { Planting }

pub const list_name = "basket"

// This holds "May 30-Jun 12, 2027". Days that run through New Year need more.
const min_sowing_columns = 19

// The name and the chart each take `shared` columns.
data Widths { sowing: Size, shared: Size }

pub fn show(edit browser: Browser) {
  if browser.row_count() == 0 {
    return ui.panel("Basket", height: :percent(36), padding: (1, 0), () => {
      ui.text(
        "Empty. Move right to a variety, and press Enter to choose it.\nPress a if it's already growing, in your garden or next door.",
        style: Style { dim: true },
      )
    })
  }

  ui.panel(
    title(browser.basket),
    height: :percent(36),
    padding: (1, 0),
    () => ui.with_size((columns, _) => rows(edit browser, columns)),
  )
}

// It counts her plants whose seed is at risk, since their rows may be scrolled out of sight.
fn title(basket: Basket) -> Text {
  count = basket.plantings.size
  garden = basket.garden
  if garden.growing.is_empty() {
    return "Basket of {count}: {this_year_mark} flowers this season, {next_year_mark} flowers the next"
  }

  at_risk = garden.at_risk_count()
  warning = if at_risk > 0 { " ({at_risk} at risk)" } else { Text() }
  "Basket of {count} + {garden.growing.size} growing{warning}: {this_year_mark} flowers this season, {next_year_mark} the next"
}

fn rows(edit browser: Browser, columns: Size) {
  basket = browser.basket
  widths = widths_for(basket, columns)
  chart = Chart.new(basket.plantings, basket.garden.season, widths.shared, basket.garden.growing)
  ui.row(gap: 1, style: Style { dim: true }, () => cells("Variety", "Sow", chart.months(), widths))

  row = ui.list(list_name, browser.row_count(), browser.basket_row, i => match browser.row_at(i) {
    :choice(index) => choice_row(basket.plantings[index], chart, widths)
    :plant(index) => growing_row(basket.garden, index, chart, widths)
  })

  browser.move_in_basket(row)

  if ui.is_pressed(:char('x')) or ui.is_pressed(:delete) or ui.is_pressed(:backspace) {
    browser.remove_basket_row()
  }
}

fn choice_row(planting: Planting, chart: Chart, widths: Widths) {
  ui.row(
    gap: 1,
    () => cells(planting.variety.title(), planting.sowing.dates(), chart.bar(planting), widths),
  )
}

// One of hers has a second line, for its verdict. So does any that's sown too early.
fn growing_row(garden: Garden, index: Size, chart: Chart, widths: Widths) {
  plant = garden.growing[index]
  season = garden.season
  ui.column(() => {
    ui.row(
      gap: 1,
      () => cells(
        plant.variety.title(),
        plant_text.whose_and_when(plant, season),
        chart.growing_bar(plant),
        widths,
      ),
    )
    verdict = garden.verdict_on(index)
    said = plant_text.verdict_in_brief(verdict) else return
    if verdict.is_at_risk() {
      ui.label("✗ {said}", style: Style { color: :red })
    } else {
      ui.label("  {said}")
    }
  })
}

fn widths_for(basket: Basket, columns: Size) -> Widths {
  var sowing = min_sowing_columns
  for planting in basket.plantings { sowing = max(sowing, planting.sowing.dates().size) }
  for plant in basket.garden.growing {
    sowing = max(sowing, plant_text.whose_and_when(plant, basket.garden.season).size)
  }

  // The gaps and a scrollbar take three columns.
  Widths { sowing, shared: max(columns - sowing - 3, 0) / 2 }
}

fn cells(name: Str, sowing: Str, flowering: Str, widths: Widths) {
  ui.label(name, width: :fixed(widths.shared))
  ui.label(sowing, width: :fixed(widths.sowing))
  ui.label(flowering, width: :fixed(widths.shared))
}
