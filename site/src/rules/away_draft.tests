import ./examples { asleep, church, station }

test "an away time that's opened and saved is unchanged" {
  original = each(church, station, asleep)
  expect AwayDraft.of(original).finish(13 * 60) == original
}

test "an unfinished draft says the first thing that's wrong with it" {
  noon = 12 * 60
  var draft = AwayDraft {}
  expect draft.finish(noon) fails Mistake.no_name
  draft.name = " Shop "
  draft.leaves_at = on_the_clock(noon)
  expect draft.finish(noon) fails Mistake.no_time
  draft.returns_at = on_the_clock(noon)
  expect draft.finish(noon) fails Mistake.same_times
  draft.returns_at = on_the_clock(noon + 30)
  expect draft.finish(noon) fails Mistake.too_late
  expect draft.finish(noon + 1)
    == Away { name: "Shop", leaves_at: noon, returns_at: noon + 30, day: 0 }
}
