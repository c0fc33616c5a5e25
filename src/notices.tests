import ./estimates { Report }
import ./receipts { Chatter }

const oldest = Report { station: 0, time: 0 }

test "each station gets one notice of late reports, and one of forgotten ones" {
  var notices = Notices.new()
  losses = [Receipt { verdict: :late }, Receipt { verdict: :accepted, forgotten: oldest }]
  for station in 0..2 {
    expect losses.flat_map(receipt => notices.take_due(station, receipt)) == [:late, :forgetting]
    expect losses.flat_map(receipt => notices.take_due(station, receipt)) == []
  }
}

test "chatter gets a notice whenever it begins, before that of a report which it pushes out" {
  var notices = Notices.new()
  due = [true, false, true].map(is_new => {
    chatter = Chatter { from: 60_000, to: 61_000, is_new }
    notices.take_due(0, Receipt { verdict: :chatter(chatter), forgotten: oldest })
  })

  expect due[0] == [:chatter, :forgetting] and due[1] == [] and due[2] == [:chatter]
}
