// The conversation with the player: a line comes in, and a page goes out. It uses no ports.
import ./command
import ./debrief
import ./page { Page }
import ./season { Season }

pub type Game { season: Season, pub readonly has_quit: Bool = false }

pub fn Game.new(seed: Int) -> Game { Game { season: Season.new(seed) } }

pub fn Game.opening(self) -> Page {
  var page = Page.new()
  page.heading("The Albatross Debriefs")
  page.paragraph(
    "Nell Tarrant is twenty-three, and the newest pilot of the Southern Isles Air Mail. She has a floatplane called the Petrel, a licence that she thinks was a clerical error, and twelve flights to make before winter. Nobody has taken the mail to the Last Light in a year."
  )
  page.paragraph(
    "You are an albatross. You can't touch the controls, and you can't choose her route. But you follow every flight, and afterward she asks you why it went as it did. She will remember what you say."
  )
  page.paragraph("This is season {@season.seed}. Type 'fly' to begin, or 'help'.")
  page.gap()
  page
}

fn help(edit page: Page) {
  page.gap()
  page.line("  fly           follow her next flight")
  page.line("  quit          leave her")
}

fn Game.fly(edit self, edit page: Page) {
  if @season.is_over() {
    return page.paragraph("The season is over, and the Petrel is in her shed.")
  }

  flight = @season.fly()
  debrief.report(edit page, @season, flight)
}

pub fn Game.respond(edit self, line: Str) -> Page {
  var page = Page.new()
  if line.is_blank() { return page }
  match command.parse(line) {
    none => page.paragraph("Nell doesn't follow. Type 'help' for what you can say.")
    some(:fly) => @fly(edit page)
    some(:help) => help(edit page)
    some(:quit) => {
      @has_quit = true
      page.paragraph("You lean on the wind, and it takes you.")
    }
  }

  page.gap()
  page
}
