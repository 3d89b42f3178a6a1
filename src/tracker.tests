test "an object that has moved loses its origin for good, but keeps its contacts" {
  // The scene's points 0 and 1 are on its line 3, and point 2 isn't.
  contacts: Contacts = [[3], [3], [], [0, 1]]
  var tracker = Tracker(), origins = List<Id?>(), found = List<Id>()
  tracker.start([2, 1, 0, 3], edit origins)
  expect origins == [2, 1, 0, 3]
  expect tracker.list_contacts(contacts, 3, :line, 3, edit found) and found == [1, 2]
  expect not tracker.list_contacts(contacts, 3, :line, 2, edit found)

  // Point 0 is dropped, and the line is drawn through a new one.
  tracker.renumber([4, 0, 1, 3], id => id == 3, edit origins)
  tracker.renumber([0, 1, 2, 3], _ => false, edit origins)
  expect origins == [none, 2, 1, none]
  expect tracker.list_contacts(contacts, 3, :line, 3, edit found) and found == [0, 2]
  expect not tracker.list_contacts(contacts, 0, :point, 3, edit found)
}
