// One game: its state, and the reply to each line. Nothing here reads or prints.
import ./chart { is_chart_of, is_named_in }
import ./coast { Topic, far_port, home_port }
import ./commands { Command, Mistake }
import ./crews { Crew }
import ./desk { Desk }
import ./guide { Entry }
import ./interviews
import ./letters
import ./logbook { Logbook }
import ./notebook { Notebook }
import ./pages
import ./prose { listed, paragraph }
import ./verdict { judge }
import ./voyage
import ./world { World }

pub type Game {
  seed: Int,
  world: World,
  desk: Desk,
  notebook: Notebook = Notebook.new(),
  logbook: Logbook = Logbook.new(),
  voyages: Int = 0,
  latest_letters: Text = "No captain has sailed yet. Try: send\n",
  pub readonly is_over: Bool = false,
}
  // So what's proved of the chart's order is about the order in which the crews really told it.
  claim is_chart_of(@world, @desk.chart)
  // So a join puts nothing in the guide that I haven't been told.
  claim every pair in @desk.chart.identifications {
    @notebook.was_printed_in_full(@world, pair.first)
      and @notebook.was_printed_in_full(@world, pair.second)
  }

pub fn Game.new(seed: Int) -> Game {
  generated = world.generate(seed)
  Game { seed, desk: Desk.new(generated), world: generated }
}

const help = """
  crews             who is in port
  hear A            a crew's account, with all that you've asked of it
  ask A3            all that a crew remembers of a place, or of several
  ask A about ...   shores, landmarks, wildlife, dangers or water, all the way
  same A3 B1        declare that two places, or more, are one
  undo              take back your latest declaration
  undo A3 B1        take back that one, or with one place, all that name it
  chart             every place in order, as you now have them
  guide             the sailing guide that your decisions make
  send              give the guide to the next captain
  letters           read the latest letters again
  hear L            the captains' log, whose places you can join to a crew's
  reveal            give up, and see the real coast
  quit              leave the game

  A place is its code or its full name. A captain knows a place only by its
  landmark, so each warning and each spring has to be joined to one. The ship
  needs water once on each side of the great cape. To finish, get a ship
  through unharmed with a guide that has all seven crews' places, each once.
  """

pub fn Game.introduction(self) -> Text {
  [
    "SEVEN NAMES FOR ONE CAPE (coast {@seed})\n",
    paragraph(
      "You are the mapmaker of {home_port}, and have never been past the harbor wall. The town "
        + "wants a sailing guide to {far_port}. Seven crews know something of the way, but each "
        + "has its own names for things, and its own idea of a day's sail. Find out which of their "
        + "stories are about the same places."
    ),
    @roll_call(),
    "Begin with: hear B. For the other commands: help\n",
  ].join("\n")
}

fn Game.is_in_port(self, crew: Crew) -> Bool { crew.after <= @voyages }

fn Game.at_sea(self) -> List<Crew> { Crew.all.filter(crew => not @is_in_port(crew)) }

fn Game.told_in_port(self) -> List<Size> {
  @world.sighting_numbers()
    .filter(at => @world.sightings[at].witness() is :crew(crew) and @is_in_port(crew))
}

// Returns the numbers of the sightings that the player can hear of, in order.
fn Game.known(self) -> List<Size> { @told_in_port() + @logbook.rows }

fn Game.roll_call(self) -> Text {
  text = interviews.roll_call(@world, "In port", Crew.all.filter(crew => @is_in_port(crew)))
  away = @at_sea().size
  if away == 0 { return text }
  text + "{away} more are at sea. Some will come home each time you send out a captain.\n"
}

fn Game.entries(self) -> List<Entry> {
  // The guide has all that a crew knows of a joined sighting, and of any other just what `ask` got.
  claim every entry in result {
    every at in entry.sightings {
      every topic: Topic {
        (any note in entry.notes { note.sighting == at and note.topic == topic })
          == (@notebook.asked.was_told(@world, at, topic)
            or (is_named_in(@desk.chart.identifications, at)
              and @world.sightings[at].witness().notices(topic)))
      }
    }
  }

  guide.compose(@world, @desk.chart, @notebook.asked_or_lent(@desk.chart), @known())
}

// Returns whole lines, or nothing for a blank line.
pub fn Game.respond(edit self, line: Str) -> Text {
  // No line changes the coast or an account, so an undo has nothing there to restore.
  claim identical(@world, old @world)

  // A line that's refused as it's read changes nothing, and asks nothing.
  claim if commands.parse failed _ { identical(self, old self) }

  // No line can hang the game.
  claim terminates

  command = commands.parse(line, @world, @known(), @at_sea()) catch mistake {
    return paragraph(mistake.message)
  }

  match command {
    :nothing => ""
    :help => "{help}\n"
    :quit => {
      @is_over = true
      "You cap the ink. This was coast {@seed}.\n"
    }
    :crews => @roll_call()
    :hear(crew) => interviews.account(@world, @notebook.asked_or_lent(@desk.chart), crew)
    :hear_log => @logbook.page(@world)
    :ask_sightings(sightings) => {
      @notebook.ask_everything(sightings)
      sightings.map(at => full_answer(@world, at)).join("")
    }
    :ask_topic(crew, topic) => {
      @notebook.ask_topic(@world.told_by(crew), topic)
      interviews.about_topic(@world, crew, topic)
    }
    :same(first, others) => @join(first, others)
    :undo(sightings) => @desk.undo(@world, sightings)
    :chart => pages.chart_page(@world, @desk.chart, @entries())
    :guide => pages.guide_page(@world, @entries())
    :send => @send()
    :letters => @latest_letters
    :reveal_coast => {
      @is_over = true
      pages.true_coast_page(@world, @told_in_port())
    }
  }
}

// All that its witness has to say of a sighting.
fn full_answer(world: World, at: Size) -> Text {
  match world.sightings[at].source {
    :account(recalled) => interviews.about_sighting(world, at, recalled)
    :log(_) => logbook.row(world, at)
  }
}

fn Game.join(edit self, first: Size, others: [Size]) -> Text {
  // What `ask` got is left alone, so nothing of this outlasts an undo in the guide.
  claim identical(@notebook.asked, (old @notebook).asked)

  // It asks about no sighting that the line doesn't name.
  claim before full_answer(_, at) { at == first or others.has(at) }

  // The sightings that it asks about are just those in the new identifications of which there's
  // more to tell.
  claim every at: Size {
    @notebook.printed_by_same.has(at)
      == ((old @notebook).printed_by_same.has(at)
        or (is_named_in(@desk.chart.identifications[(old @desk.chart).identifications.size..], at)
          and not (old @notebook).was_printed_in_full(@world, at)))
  }

  standing = @desk.chart.identifications.size
  text = @desk.declare(@world, first, others)
  sightings = @notebook.note_joins(@world, @desk.chart.identifications[standing..])
  text + sightings.map(at => full_answer(@world, at)).join("")
}

fn Game.send(edit self) -> Text {
  entries = @entries()
  sailed = voyage.sail(@world, entries)
  is_won = sailed.outcome is :faultless and Crew.all.all(crew => @is_in_port(crew))

  // The letters go by what was known when the ship sailed, so they're written before the log grows
  // and more crews come home.
  known = @known()
  judged = judge(@world, known, entries, sailed)
  @latest_letters = letters.write(@world, known, entries, sailed, judged, @voyages + 1)
  added = @logbook.record(@world, entries, sailed, judged)
  @voyages += 1
  var text =
    "A ship sails with your guide. The season passes, and the post comes.\n\n{@latest_letters}"
  if is_won {
    @is_over = true
    return "{text}\n{@ending()}"
  }

  if not added.is_empty() { text.add("\n{logbook.announcement(@world, added)}") }
  arrivals = Crew.all.filter(crew => crew.after == @voyages)
  if arrivals.is_empty() { return text }
  "{text}\n{interviews.roll_call(@world, "Newly home from the sea", arrivals)}"
}

fn Game.ending(self) -> Text {
  told = @world.sightings.filter(each => each.place == @world.coast.cape and each.witness() != :log)
  names = told.map(each => copy each.name)
  paragraph(
    "The guide goes to the printer, after {@voyages} voyages. Its best page is about a headland "
      + "that you will never see, called {listed(names)}. You leave all seven in."
  ) + "\nTHE END (coast {@seed})\n"
}
