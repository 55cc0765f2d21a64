// The seven crews: where they sailed, how much they remember and what they call things.
import ./coast { Detail, Kind, Topic, Voice }

// The order is that in which they come home. Each is in port once `after` captains have sailed.
pub table Crew | letter: Str | ship: Str   | rig: Str            | speaker: Str         | after: Int {
  fishers      | "A"         | "Marigold"  | "fishing boat"      | "Nan Tolley"         | 0
  clipper      | "B"         | "Petrel"    | "mail clipper"      | "Captain Voss"       | 0
  surveyors    | "C"         | "Diligence" | "survey brig"       | "Lieutenant Ashby"   | 0
  whalers      | "D"         | "Grampus"   | "whaler"            | "Old Enoch"          | 1
  smugglers    | "E"         | "Nightjar"  | "smugglers' lugger" | "a man called Smith" | 1
  pilgrims     | "F"         | "Patience"  | "pilgrim ship"      | "Sister Ode"         | 2
  traders      | "G"         | "Amaranta"  | "salt trader"       | "Mistress Ilu"       | 2
}

// A crew passed the places from `first` up to but not including `end`, and remembers `memory` of
// them. Every stretch includes the middle third, where the cape is.
pub data Habits { first: Size, end: Size, memory: Size, leagues_per_day: Int, favorite: Kind? }

pub table habits(crew: Crew) -> Habits {
  :fishers   => Habits { first: 0, end: 21, memory: 20, leagues_per_day: 7, favorite: none }
  :clipper   => Habits { first: 0, end: 24, memory: 3, leagues_per_day: 42, favorite: none }
  :surveyors => Habits { first: 0, end: 24, memory: 9, leagues_per_day: 14, favorite: none }
  :whalers   => Habits { first: 4, end: 24, memory: 7, leagues_per_day: 18, favorite: :island }
  :smugglers => Habits { first: 7, end: 24, memory: 8, leagues_per_day: 23, favorite: :bay }
  :pilgrims  => Habits { first: 0, end: 17, memory: 5, leagues_per_day: 10, favorite: :bay }
  :traders   => Habits { first: 0, end: 24, memory: 6, leagues_per_day: 12, favorite: :river }
}

// Each crew notices two of the three things that can be seen, so any two crews have one to compare.
// No crew knows both the landmarks and the dangers, so no one account is enough to sail by.
pub table notices(crew: Crew, topic: Topic) -> Bool {
  :whalers or :pilgrims              | :shore    => false
  _                                  | :shore    => true
  :fishers or :smugglers             | :landmark => false
  _                                  | :landmark => true
  :clipper or :surveyors or :traders | :life     => false
  _                                  | :life     => true
  :fishers or :smugglers             | :danger   => true
  :fishers or :whalers or :traders   | :water    => true
  _                                  | _         => false
}

table voice(crew: Crew) -> Voice {
  :fishers or :whalers or :smugglers => :plain
  :clipper or :surveyors             => :learned
  :pilgrims or :traders              => :fanciful
}

// Returns the detail in this crew's own words.
pub fn Crew.describe(self, detail: Detail) -> Text { voice(self).describe(detail) }

// No word is in two lists, so no two places are ever given the same name.
pub fn Crew.name_words(self) -> List<Text> {
  words = match self {
    :fishers => "Widow's,Kettle,Granny's,Herring,Porridge,Tinker's,Mackerel,Dumpling,Parson's,"
      + "Cobbler's,Sprat,Thimble,Turnip,Lazy,Bodkin,Crumpet,Donkey,Whelk,Bucket,Nettle,Pudding,Mutton"
    :clipper => "Dispatch,Wager,Alacrity,Premium,Punctual,Bonus"
    :surveyors => "Hardwick,Pelham,Cavendish,Anstruther,Melville,Grenville,Fitzroy,Lennox,Osborne,"
      + "Wyndham,Talbot,Carteret"
    :whalers => "Stove Boat,Lost Iron,Cold Supper,Dead Calf,No Luck,Broke Oar,Last Biscuit,Mutiny,"
      + "Wet Powder"
    :smugglers => "Bishop's,Exciseman's,Judge's,Hangman's,Duchess's,Squire's,Sergeant's,Lawyer's,"
      + "Mayor's,Jailer's"
    :pilgrims => "Brannock,Ita,Petroc,Morwen,Senan,Keyne,Budoc"
    :traders => "Teluma,Oshiri,Vandu,Kessai,Miravo,Zuleth,Anqua,Doremu"
  }

  words.split(',').map(word => copy word)
}

// Returns the name that this crew makes of one of its words.
pub fn Crew.place_name(self, kind: Kind, word: Str) -> Text {
  // The forms are for a headland, a bay, an island and a river.
  forms: [Str; 4] = match self {
    :fishers => ["* Nose", "* Hole", "* Lump", "* Beck"]
    :clipper => ["Cape *", "* Roads", "* Isle", "* River"]
    :surveyors => ["Point *", "* Bay", "* Island", "River *"]
    :whalers => ["* Head", "* Sound", "* Holm", "* Creek"]
    :smugglers => ["* Elbow", "* Pocket", "* Hat", "* Tap"]
    :pilgrims => ["Saint *'s Brow", "Saint *'s Rest", "Saint *'s Cell", "Saint *'s Tears"]
    :traders => ["Kao *", "Lai *", "Isu *", "Oru *"]
  }

  forms[Int(kind)].replace("*", word)
}
