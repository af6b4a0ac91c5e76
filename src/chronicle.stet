// The record of what went wrong, and how it's told on the selvage.
import ./direction { isolated }
import ./palette { Color }
import ./shelf { Link, Place }

pub type Event =
  | named_mishap(name: Text, Place)
  | chain(List<Link>)
  | rub(Color, List<Place>)
  | rub_all(Color)

// An event, and how many times in a row it happened.
data Entry { event: Event, times: Size }

pub type Chronicle { entries: List<Entry> }

// All that's been recorded, in order, with each repeat written out.
pub spec fn Chronicle.events(self) -> [Event] {
  @entries.flat_map(entry => range_list(0, entry.times).map(_ => entry.event))
}

pub fn Chronicle.new() -> Chronicle {
  claim result.events().is_empty()

  Chronicle { entries: [] }
}

pub fn Chronicle.record(edit self, take event: Event) {
  claim @events() == (old self).events() + [event]

  if edit @entries.last() is some(latest) and latest.event == event {
    latest.times += 1
  } else {
    @entries.push(Entry { event, times: 1 })
  }
}

// A numbered sentence for each entry. `names` has the mugs' names, in their places.
pub fn Chronicle.tell(self, names: [Text]) -> List<Text> {
  if @entries.is_empty() { return ["Nothing went wrong. The potter is suspicious."] }

  shown = names.map(name => isolated(name))
  var sentences = List<Text>()
  for index, entry in @entries {
    again = if entry.times > 1 { ", {entry.times} times over" } else { "" }
    sentences.push("[{index + 1}] {entry.event.tell(shown)}{again}.")
  }

  sentences
}

fn Event.tell(self, names: [Text]) -> Text {
  match self {
    :named_mishap(name, place) => "{names[place]} was in for “{isolated(name)}”"
    :chain(links) => links.map(link => tell_link(link, names[link.place])).join(" → ")
    :rub(dye, places) => "In went {dye.name}, for {places.map(place => names[place]).join(", ")}"
    :rub_all(dye) => "In went {dye.name}, all round"
  }
}

fn tell_link(link: Link, name: Str) -> Text {
  cause = match link.cause {
    :draft => "A draft from the window caught {name}"
    :spoon => "A cold spoon fell into {name}"
    :tap => "Somebody tapped {name}"
    :lost_handle => "A sneeze blew the handle off {name}"
    :bare_sneeze => "A sneeze found no handle left on {name}"
    :handle => "it hit {name}"
    :ping => "the ping startled {name}"
  }

  match link.outcome {
    :cracked => cause
    :held => "{cause}, who held"
    :too_cold => "{cause}, who was too cold to care"
  }
}
