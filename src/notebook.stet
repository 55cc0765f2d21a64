// What the player has asked. The guide can only use what's in here.
import ./coast { Detail, Topic }
import ./world { World }

pub type Notebook { asked: Set<(Size, Topic)> }

pub fn Notebook.new() -> Notebook { Notebook { asked: Set() } }

pub fn Notebook.note(edit self, sighting: Size, topic: Topic) { _ = @asked.add((sighting, topic)) }

pub spec fn Notebook.was_told(self, world: World, sighting: Size, topic: Topic) -> Bool {
  @asked.has((sighting, topic))
    and sighting < world.sightings.size
    and world.sightings[sighting].witness.notices(topic)
}

// Returns the crew's answer, if the question has been asked and the crew had one.
pub fn Notebook.detail(self, world: World, sighting: Size, topic: Topic) -> Detail? {
  claim (result is not none) == @was_told(world, sighting, topic)
  claim if result is some(detail) { world.is_true(sighting, topic, detail) }

  if @asked.has((sighting, topic)) { world.answer(sighting, topic) } else { none }
}

pub fn Notebook.details(self, world: World, sighting: Size) -> List<Detail> {
  Topic.all.filter_map(topic => @detail(world, sighting, topic))
}
