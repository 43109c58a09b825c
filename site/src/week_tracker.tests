test "a place that's deleted here isn't news, whether it's noted before or after the week comes" {
  before: List<PlaceHours> = [
    PlaceHours { place_id: "school" },
    PlaceHours { place_id: "home", indoors: 60 },
  ]
  noted = each("before", "after", "never")
  var draft = Draft.of(before), tracker = Tracker(before)
  draft[0].indoors.set(30)
  if noted == "before" { tracker.note_deletion("home") }
  tracker.follow(edit draft, [before[0]], town_ids: Set.of(["school"]))
  if noted == "after" { tracker.note_deletion("home") }
  expect tracker.stops_save(draft) == (noted == "never")
  expect not tracker.stops_save(draft)
}
