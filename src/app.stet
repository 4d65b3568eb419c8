// The state of the interface, and what the gardener can do to it. It knows nothing about the
// screen.
import ./basket { Basket }
import ./browser { Browser }
import ./calendar { Day, Season }
import ./form { Field, Form }
import ./planting { workable_days }
import ./variety { Variety }

// The state is copied for every key, so what may be large is Frozen.
pub data App {
  catalog: Frozen<List<Variety>>,
  today: Day,
  form: Form = Form {},
  // The field that was wrong when the form was last submitted.
  wrong_field: Field? = none,
  // This is none until the garden has been described.
  browser: Browser? = none,
}

pub fn App.new(take catalog: List<Variety>, today: Day) -> App {
  App { catalog: Frozen.of(catalog), today }
}

pub fn App.ripening_count(self, season: Season) -> Size {
  @catalog.value.count(variety => workable_days(variety, season) is not none)
}

pub fn App.submit_form(edit self) {
  garden = @form.garden(@today) catch field {
    @wrong_field = field
    return
  }

  @wrong_field = none
  @browser = Browser.new(@catalog, Basket.new(garden))
}
