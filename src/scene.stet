// Takes the steps from words to all that a picture shows.
import ./building
import ./courtyard { Courtyard }
import ./entries { Entry }
import ./film { Film }
import ./people { Person }
import ./plan
import ./timing { RestTicks }

// The film has a rest for each of the entries.
pub data Scene {
  entries: List<Entry>,
  plot_count: Int,
  yard: Courtyard,
  film: Film,
  people: List<Person>,
}

pub fn Scene.new(given: [Entry], rest_ticks: RestTicks) -> Scene {
  words = given.map(entry => entry.word)
  plot_count = building.plot_count_for(words)
  planned = plan.for_words(building.slots_of_each(words))
  yard = courtyard.lay_out(planned, plot_count)
  filmed = film.choreograph(planned, yard.seats, rest_ticks)
  crowd = people.populate(yard, filmed)
  Scene { entries: given, plot_count, yard, film: filmed, people: crowd }
}
