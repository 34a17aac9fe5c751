import test_tabs { css, open_tab, wait }
import ../helpers { drawn_times, open_with }
import ../rules/examples { at, beef, church, lunch, pork, station, with_plates }

with test_tabs

test "the stove shows what's cooking at the chosen minute" {
  tab = open_tab("/")
  tab.type("Time to look at", "-50")
  expect tab.is_visible("Your kitchen at 4:10 PM")
  expect tab.texts(css(".rehearsal dd"))
    == ["Free", "Roast potatoes: Parboil", "Gravy: Simmer stock", "Turkey: Roast"]
  expect tab.texts(css(".pan, .readout, .tray")) == ["🥔", "🥣", "↑ 400°F", "🦃"]
  expect drawn_times(tab, ".playhead")[0].0 == -50
  tab.type("Time to look at", "-110")
  expect tab.texts(css(".rehearsal dt"))
    == ["Your hands", "On the burners", "In the oven: too much"]
}

test "a rehearsal runs from the start, can be paused, and stops at dinner" {
  tab = open_tab("/")
  tab.click("Rehearse")
  expect tab.texts(css(".readout")) == ["Off"]
  wait(5s)
  tab.click("Pause")
  paused_at = tab.value("Time to look at")
  wait(5s)
  expect tab.value("Time to look at") == paused_at and tab.texts(css(".readout")) == ["350°F"]
  tab.click("Rehearse")
  wait(16s)
  expect tab.is_visible("Your kitchen at 5:00 PM") and tab.is_visible("Rehearse")
}

test "the rehearsal says that the cook is away, from her leaving until she's back" {
  tab = open_with(lunch([pork(at(8, 30))], [church]))
  for minute in [at(9, 0), at(10, 59)] {
    tab.type("Time to look at", "{minute}")
    expect tab.texts(css(".rehearsal dd, .away-now"))
      == ["Away", "Nothing", "Pork: Roast", "Away: Church, until 11:00 AM"]
  }

  for minute in [at(8, 59), at(11, 0)] {
    tab.type("Time to look at", "{minute}")
    expect tab.texts(css(".rehearsal dd, .away-now")) == ["Free", "Nothing", "Pork: Roast"]
  }
}

test "the oven cools for the plates and stays on until dinner, with no shelf or hands taken" {
  tab = open_with(with_plates(lunch([beef()], [])))
  readouts = [at(12, 19), at(12, 20), at(12, 30), at(12, 44), at(12, 45), at(12, 59), 0].map(it => {
    tab.type("Time to look at", "{it}")
    tab.texts(css(".readout"))[0]
  })

  expect readouts == ["325°F", "↓ 200°F", "↓ 200°F", "↓ 200°F", "200°F", "200°F", "Off"]
  tab.type("Time to look at", "{at(12, 30)}")
  expect tab.texts(css(".rehearsal dd")) == ["Free", "Nothing", "Nothing"]
}

test "the oven goes off with the last dish, if the plates give way to an away time" {
  tab = open_with(with_plates(lunch([beef()], [station])))
  for minute in [at(12, 20), at(12, 30), at(12, 59)] {
    tab.type("Time to look at", "{minute}")
    expect tab.texts(css(".readout")) == ["Off"]
  }
}
