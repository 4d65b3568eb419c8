// Drives the whole interface with no terminal, on the sample catalog.
import extra/term_ui as ui
import extra/tui { Frame }
import ./app { App }
import ./catalog
import ./samples { january_7_2027 }
import ./view

const sample: [u8] = embed "../catalog.csv"

pub const up = "\x1b[A"
pub const down = "\x1b[B"
pub const escape = "\x1b"

pub data Visitor { app: App, session: ui.Session }

pub fn Visitor.new(columns: Int = 80, rows: Int = 24) -> Visitor {
  varieties = catalog.parse(sample.utf8_lossy()) catch e { panic("the sample is valid: {e}") }
  Visitor { app: App.new(varieties, january_7_2027), session: ui.Session.new((columns, rows)) }
}

pub fn Visitor.frame(edit self) -> Frame {
  @session.render((edit provider) => with ui.View = edit provider { view.show(edit @app) })
}

pub fn Visitor.press(edit self, keys: Str) {
  @session.send_keys(keys)
  _ = @frame()
}

pub fn Visitor.sees(edit self, text: Str) -> Bool { @frame().text().contains(text) }
