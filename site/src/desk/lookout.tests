import test_tabs { BoundingBox, BrowserTab, css, open_tab }
import ../clerk { load, sit_down, week_3_link, work }
import ../rules/playing { play }

with test_tabs

test "everyone stands where the stamps have put them" {
  tab = sit_down()
  work(tab, [[:frost, :mud]])
  expect tab.texts(css(".in-town .name")) == ["Snow", "Long Evenings", "Mud"]
  expect tab.texts(css(".in-queue .name")) == ["Sunshine", "Seedlings", "Blossom", "Bees"]
  expect tab.count(css(".in-gone")) == 1
  expect tab.texts(css(".tag")) == ["From week 3"]
}

test "the weather and the chant follow who is in town" {
  tab = sit_down()
  expect tab.count(css(".flake")) > 0 and tab.count(css(".puddle")) == 0
  work(tab, [[:snow, :mud], [:evenings]])
  expect tab.count(css(".flake")) == 0 and tab.count(css(".puddle")) > 0
  expect tab.texts(css(".chant")) == ["Hoo! Hah! Out, Frost, out!"]
}

test "clicking a traveler calls them to the desk" {
  tab = sit_down()
  tab.click(css(".name", text: "Blossom"))
  expect tab.texts(css(".passport h2")) == ["Blossom"]
}

// Whether each name has at least half a line's height of clear space to either side.
fn are_names_apart(tab: BrowserTab) -> Bool {
  boxes = tab.bounding_boxes(css(".name"))
  boxes.all(box => {
    margin = box.height / 2.0
    around = BoundingBox { ..box, x: box.x - margin, width: box.width + 2.0 * margin }
    boxes.count(other => other.overlaps(around)) == 1
  })
}

test "no two names touch with seven in town, or with all twelve" {
  set_time_limit(120s)
  (width, height) = each((1366, 768), (390, 844))
  tab = open_tab(week_3_link)
  tab.resize(width, height)
  tab.set_reduced_motion(true)
  expect tab.count(css(".in-town")) == 7 and are_names_apart(tab)
  everyone: List<List<Traveler>> = [
    [:sunshine, :seedlings],
    [:mud],
    [],
    [:rain, :lambs],
    [:blossom],
    [:bees],
  ]
  load(tab, play(:numbered(1742), everyone))
  expect tab.count(css(".in-town")) == 12 and are_names_apart(tab)
}

// How many are in town, and how many rows they stand in.
fn crowd_and_rows(tab: BrowserTab) -> (Int, Int) {
  boxes = tab.bounding_boxes(css(".in-town .name"))
  (boxes.size, Set.of(boxes.map(box => box.y.round().to_int())).size)
}

test "the town stands in two rows if its names are long, or if there are more than seven" {
  tab = open_tab("/?year=1742")
  tab.set_reduced_motion(true)
  work(tab, [[:sunshine, :seedlings]])
  expect crowd_and_rows(tab) == (7, 2)
  work(tab, [[:mud], [:evenings, :wind], [:rain]])
  expect tab.is_visible("Week 5 of 7") and crowd_and_rows(tab) == (7, 1)
  tab.click("Back a week")
  work(tab, [[:lambs]])
  expect crowd_and_rows(tab) == (8, 2)
}

// Each name's box as it's drawn at full size, in the street's own units and with its outline. It's
// made a fifth wider, since other devices have wider type.
fn name_sizes() -> List<(F64, F64)> {
  tab = open_tab("/?year=1742")
  tab.set_reduced_motion(true)
  season = Season(:numbered(1742))
  pixels = tab.bounding_box(css(".lookout")).width / 1200.0
  Traveler.all.map(who => {
    box = tab.bounding_box(css(".name", text: who.title))
    zoom = pixels * spot_for(who, season.place(who), season.all_in(season.place(who))).scale
    (box.width / zoom * 1.2 + 4.0, box.height / zoom + 4.0)
  })
}

test "no two names touch in any crowd, in town or in the queue" {
  set_time_limit(120s)
  sizes = name_sizes()
  var touching = List<Text>()
  for choice in 0..(1 << Traveler.all.size) {
    chosen = Traveler.all.filter(who => (choice >> Int(who)) & 1 == 1)
    others = Traveler.all.filter(who => not chosen.has(who) and not who.follows_winter)
    var boxes = List<BoundingBox>()
    for (place, crowd) in [(Place.town, chosen), (Place.queue, others)] {
      for who in crowd {
        spot = spot_for(who, place, crowd)
        (width, height) = (sizes[Int(who)].0 * spot.scale, sizes[Int(who)].1 * spot.scale)
        box = BoundingBox { x: F64(spot.x) - width / 2.0, y: F64(spot.y), width, height }
        if boxes.any(other => other.overlaps(box)) {
          touching.push("{who.name} among {phrases.names(crowd)}")
        }

        boxes.push(box)
      }
    }
  }

  expect touching == []
}
