// Who comes to the gate, where they can be, and what can be stamped on their papers.
import json { Json }

pub table Traveler | title: Str      | follows_winter: Bool {
  frost            | "Frost"         | true
  snow             | "Snow"          | true
  evenings         | "Long Evenings" | true
  wolf             | "Wolf"          | true
  wind             | "North Wind"    | true
  sunshine         | "Sunshine"      | false
  mud              | "Mud"           | false
  seedlings        | "Seedlings"     | false
  rain             | "Rain"          | false
  lambs            | "Lambs"         | false
  blossom          | "Blossom"       | false
  bees             | "Bees"          | false
}

pub type Place = queue | town | gone
pub type Stamp = admit | expel | delay

Traveler is Json
Stamp is Json

// There's one place for each traveler, so nobody can be in two places or in none.
pub data Roll { places: List<Place> } where places.size == Traveler.all.size

pub fn Roll.place(self, who: Traveler) -> Place { @places[Int(who)] }

pub fn Roll.is_in_town(self, who: Traveler) -> Bool { @place(who) == :town }
