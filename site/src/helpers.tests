// What the page tests share.
import json
import test_tabs { BrowserTab, css, open_blank_tab }
import ./rules/meal { Meal }

pub fn open_with(meal: Meal) -> BrowserTab {
  tab = open_blank_tab()
  tab.store(:local, "meal", json.encode(meal))
  tab.visit("/")
  tab
}

pub fn stored(tab: BrowserTab) -> Meal { json.decode<Meal>(tab.stored(:local, "meal") else "") }

// Another tab saves this plan while this one is frozen, and so doesn't hear of it.
pub fn save_unheard(tab: BrowserTab, meal: Meal) {
  tab.store(:local, "meal", json.encode(meal), is_heard: false)
}

// Chooses an item of the meal's menu.
pub fn pick(tab: BrowserTab, item: Str) {
  tab.click("More")
  tab.click(item)
}

pub fn open_as_file(tab: BrowserTab, contents: [u8]) {
  tab.add_file("plan.json", "application/json", contents)
  tab.type("File to open", "plan.json")
}

pub fn verdict(tab: BrowserTab) -> List<Text> { tab.texts(css(".verdict .pill")) }

pub fn away_names(tab: BrowserTab) -> List<Text> { tab.texts(css(".lane.away .dish-name")) }

// The list's lines, each with its time.
pub fn orders(tab: BrowserTab) -> List<Text> {
  tab.texts(css(".line time, .line .order")).chunks(2).map(pair => pair.join(" "))
}

// Measures where things are drawn on a timeline of this many minutes, and gives their times.
pub fn drawn_times(tab: BrowserTab, selector: Str, minutes: F64 = 240.0) -> List<(Int, Int)> {
  track = tab.bounding_box(css(".times .track"))
  tab.bounding_boxes(css(selector)).map(box => {
    start = (box.x - track.x - track.width) * minutes / track.width
    (rounded(start), rounded(start + box.width * minutes / track.width))
  })
}

fn rounded(number: F64) -> Int { number.round().to_int() else panic("it isn't a number") }

// When each step of a dish starts, going by the timeline's labels.
pub fn start_times(tab: BrowserTab, dish: Int) -> List<Text> {
  List.filled_by(tab.count(css("[id^=step-{dish}-]")), step => {
    label = tab.name_of(css("#step-{dish}-{step}"))
    Text(label.cut_last(',').1?.trim() else "")
  })
}
