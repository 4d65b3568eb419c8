// The two questions about a plant that's already growing.
import extra/term_ui as ui
import extra/tui { Style }
import ./app { App, Newcomer, Objection }
import ./growing { Mistake, Owner }
import ./plant_text
import ./variety { Variety }
import ./wording

pub fn show(edit app: App) {
  edit newcomer = app.newcomer else return
  var is_submitted = false, is_canceled = false
  ui.dialog("newcomer", "Already growing", width: :fixed(64), () => {
    ui.text(newcomer.variety.title(), style: Style { bold: true })
    if newcomer.owner is some(owner) {
      is_submitted = ask_when(edit newcomer, owner)
    } else {
      ask_whose(edit newcomer)
    }

    is_canceled = ui.is_pressed(:escape)
  })

  if is_submitted { app.submit_plant() }
  if is_canceled { app.newcomer = none }
}

fn ask_whose(edit newcomer: Newcomer) {
  ui.text("Is it yours, or next door?")
  ui.label("m mine  n next door  esc cancel", style: Style { dim: true })
  if ui.is_pressed(:char('m')) { newcomer.owner = :mine }
  if ui.is_pressed(:char('n')) { newcomer.owner = :next_door }
}

// Returns true when she submits her answer.
fn ask_when(edit newcomer: Newcomer, owner: Owner) -> Bool {
  ui.text("{plant_text.whose(owner)}. When is it sown? {hint(newcomer.variety, owner)}")
  var is_submitted = false
  ui.row(gap: 1, () => {
    ui.label("›")
    ui.autofocus("sown")
    is_submitted = ui.text_input("sown", edit newcomer.answer)
  })

  if ui.has_changed("typed sown", newcomer.answer) { newcomer.objection = none }
  if newcomer.objection is some(objection) {
    ui.text(reason(objection), style: Style { color: :red })
  }

  ui.label("enter add  ↑ change whose  esc cancel", style: Style { dim: true })
  if ui.is_pressed(:up) {
    newcomer = Newcomer { ..newcomer, owner: none, objection: none }
  }

  is_submitted
}

fn hint(variety: Variety, owner: Owner) -> Str {
  if variety.life is not :annual {
    "Give a date such as May 10, or type wintered if it was sown before last winter."
  } else if owner is :next_door {
    "Give a date such as May 10, or leave it blank if you don't know."
  } else {
    "Give a date such as May 10."
  }
}

fn reason(objection: Objection) -> Text {
  match objection {
    :unreadable(mistake) => advice(mistake)
    :too_large(needed) => wording.overfilled(needed)
  }
}

table advice(mistake: Mistake) -> Str {
  :not_a_date      => "Give a month and day that comes every year, such as May 10."
  :annual_wintered => "This is an annual, and only a biennial can be wintered."
  :blank_of_mine   => "A plant of yours needs an answer. Only an annual next door can be left blank."
  :blank_biennial  => "A biennial needs a date, or wintered. Only an annual can be left blank."
}
