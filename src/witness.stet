// Who a sighting is from: one of the crews, or the log that all the captains share.
import ./coast { Detail, Topic, Voice }
import ./crews { Crew }

pub type Witness = crew(Crew) | log

// What the chart knows a witness by. The log comes after every crew.
pub fn Witness.number(self) -> Int {
  match self {
    :crew(crew) => Int(crew)
    :log => Crew.all.size
  }
}

// This follows "the".
pub fn Witness.title(self) -> Str {
  match self {
    :crew(crew) => crew.ship
    :log => "log"
  }
}

pub fn Witness.notices(self, topic: Topic) -> Bool {
  match self {
    :crew(crew) => crews.notices(crew, topic)
    :log => topic is :landmark
  }
}

// The captains write the log in the same voice as their letters.
pub fn Witness.describe(self, detail: Detail) -> Text {
  match self {
    :crew(crew) => crew.describe(detail)
    :log => Voice.learned.describe(detail)
  }
}
