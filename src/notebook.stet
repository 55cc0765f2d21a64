// What the player has asked. The guide can only use what's in here, and the log's landmarks.
import ./chart { Chart, is_named_in }
import ./coast { Detail, Topic }
import ./world { World }

pub type Notebook { asked: Set<(Size, Topic)> }

pub fn Notebook.new() -> Notebook { Notebook { asked: Set() } }

pub fn Notebook.note(edit self, sighting: Size, topic: Topic) { _ = @asked.add((sighting, topic)) }

pub spec fn Notebook.has_asked(self, sighting: Size, topic: Topic) -> Bool {
  @asked.has((sighting, topic))
}

pub fn Notebook.note_place(edit self, sighting: Size) {
  claim every at: Size {
    every topic: Topic {
      @has_asked(at, topic) == ((old self).has_asked(at, topic) or at == sighting)
    }
  }

  for topic in Topic.all { @note(sighting, topic) }
}

// Returns the notebook as if every joined place had been asked about too. This is worked out from
// the chart and never kept, so an undo has nothing to take out.
pub fn Notebook.with_joined_places(self, chart: Chart) -> Notebook {
  claim every at: Size {
    every topic: Topic {
      result.has_asked(at, topic)
        == (@has_asked(at, topic) or is_named_in(chart.identifications, at))
    }
  }

  var fuller = copy self
  for pair in chart.identifications {
    fuller.note_place(pair.first)
    fuller.note_place(pair.second)
  }

  fuller
}

pub spec fn Notebook.was_told(self, world: World, sighting: Size, topic: Topic) -> Bool {
  sighting < world.sightings.size
    and (@asked.has((sighting, topic)) or world.sightings[sighting].witness is :log)
    and world.sightings[sighting].witness.notices(topic)
}

// Returns the witness's answer, if it has one and has been asked. The log needs no asking.
pub fn Notebook.detail(self, world: World, sighting: Size, topic: Topic) -> Detail? {
  claim (result is not none) == @was_told(world, sighting, topic)
  claim if result is some(detail) { world.is_true(sighting, topic, detail) }

  is_told = @asked.has((sighting, topic)) or world.is_from_log(sighting)
  if is_told { world.answer(sighting, topic) } else { none }
}

// Whether the witness has nothing more to say of the place.
pub fn Notebook.is_complete(self, world: World, sighting: Size) -> Bool {
  claim result == every topic: Topic {
    if world.sightings[sighting].witness.notices(topic) { @was_told(world, sighting, topic) }
  }

  Topic.all.all(topic => @detail(world, sighting, topic) == world.answer(sighting, topic))
}

pub fn Notebook.details(self, world: World, sighting: Size) -> List<Detail> {
  Topic.all.filter_map(topic => @detail(world, sighting, topic))
}
