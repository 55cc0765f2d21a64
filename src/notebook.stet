// What the player has been told, which has three parts:
// - What was asked, by `ask`. That's kept for good.
// - What a join lends, which is all that's known of a sighting for as long as it's joined. That's
//   worked out from the chart and never kept, so an undo has nothing to take out.
// - What has been printed already, by `ask` or by `same`. That only stops a `same` from repeating
//   it.
//
// `hear`, the guide and the captains go by the first two. The log's landmarks need no asking.
import ./chart { Chart, Identification, is_named_in }
import ./coast { Detail, Topic }
import ./world { World }

pub type Notebook {
  pub readonly asked: Answers = Answers.new(),
  pub readonly printed_by_same: Set<Size> = Set(),  // the sightings that it has told in full
}

pub fn Notebook.new() -> Notebook { Notebook {} }

pub fn Notebook.ask_topic(edit self, sightings: [Size], topic: Topic) {
  claim identical(@printed_by_same, old @printed_by_same)
  claim every at: Size {
    every each: Topic {
      @asked.has(at, each) == ((old @asked).has(at, each) or (sightings.has(at) and each == topic))
    }
  }

  for at in sightings { @asked.add(at, topic) }
}

pub fn Notebook.ask_everything(edit self, sightings: [Size]) {
  claim identical(@printed_by_same, old @printed_by_same)
  claim every at: Size {
    every topic: Topic {
      @asked.has(at, topic) == ((old @asked).has(at, topic) or sightings.has(at))
    }
  }

  for at in sightings { @asked.add_every_topic(at) }
}

pub fn Notebook.asked_or_lent(self, chart: Chart) -> Answers {
  claim every at: Size {
    every topic: Topic {
      result.has(at, topic) == (@asked.has(at, topic) or is_named_in(chart.identifications, at))
    }
  }

  var answers = copy @asked
  for pair in chart.identifications {
    answers.add_every_topic(pair.first)
    answers.add_every_topic(pair.second)
  }

  answers
}

pub spec fn Notebook.was_printed_in_full(self, world: World, at: Size) -> Bool {
  if @printed_by_same.has(at) { return true }
  told = world.sightings.get(at) else return false
  every topic: Topic {
    if told.witness().notices(topic) { @asked.was_told(world, at, topic) }
  }
}

// Returns the sightings that a `same` has to print for these new pairs, in order, and counts them
// as printed.
pub fn Notebook.note_joins(edit self, world: World, pairs: [Identification]) -> List<Size> {
  claim identical(@asked, old @asked)
  claim every at: Size {
    result.has(at) == (is_named_in(pairs, at) and not (old self).was_printed_in_full(world, at))
  }

  claim every at in result { result.count_of(at) == 1 }
  claim every at: Size {
    @printed_by_same.has(at) == ((old @printed_by_same).has(at) or result.has(at))
  }

  var unprinted = List<Size>()
  for pair in pairs {
    for at in [pair.first, pair.second] {
      if not @printed_by_same.has(at) and not @asked.is_complete(world, at) {
        unprinted.push_unique(at)
      }
    }
  }

  @printed_by_same.extend(unprinted)
  unprinted
}

// Which answers the player has, by sighting and topic.
pub type Answers { questions: Set<(Size, Topic)> }

pub fn Answers.new() -> Answers { Answers { questions: Set() } }

pub spec fn Answers.has(self, sighting: Size, topic: Topic) -> Bool {
  @questions.has((sighting, topic))
}

pub fn Answers.add(edit self, sighting: Size, topic: Topic) {
  _ = @questions.add((sighting, topic))
}

fn Answers.add_every_topic(edit self, sighting: Size) {
  claim every at: Size {
    every topic: Topic {
      @has(at, topic) == ((old self).has(at, topic) or at == sighting)
    }
  }

  for topic in Topic.all { @add(sighting, topic) }
}

pub spec fn Answers.was_told(self, world: World, sighting: Size, topic: Topic) -> Bool {
  sighting < world.sightings.size
    and (@questions.has((sighting, topic)) or world.sightings[sighting].witness() is :log)
    and world.sightings[sighting].witness().notices(topic)
}

// Returns the witness's answer, if it has one and the player has been told it.
pub fn Answers.detail(self, world: World, sighting: Size, topic: Topic) -> Detail? {
  claim (result is not none) == @was_told(world, sighting, topic)
  claim if result is some(detail) { world.is_true(sighting, topic, detail) }

  is_told = @questions.has((sighting, topic)) or world.is_from_log(sighting)
  if is_told { world.answer(sighting, topic) } else { none }
}

pub fn Answers.details(self, world: World, sighting: Size) -> List<Detail> {
  Topic.all.filter_map(topic => @detail(world, sighting, topic))
}

// Whether the witness has nothing more to say of the sighting.
fn Answers.is_complete(self, world: World, sighting: Size) -> Bool {
  claim result == every topic: Topic {
    if world.sightings[sighting].witness().notices(topic) { @was_told(world, sighting, topic) }
  }

  Topic.all.all(topic => @detail(world, sighting, topic) == world.answer(sighting, topic))
}
