// Reads arrivals such as "D3 L5 DL7 9", where D can drive, L can lead, and the number is the
// minute.
fn arrivals_in(text: Str) -> List<Arrival> {
  text.words().list().map(word => Arrival {
    minutes: word.replace("D", "").replace("L", "").to_int() else panic("no minute"),
    qualifications: Qualifications { can_drive: word.has('D'), can_lead: word.has('L') },
  })
}

fn verdict(text: Str) -> (Minutes?, Lack) {
  found = outcome(arrivals_in(text))
  (found.departure?.minute, found.lack)
}

test "the truck waits for whoever completes the crew" {
  expect verdict("1 2 L3 4 D9 D12") == (9, :driver)
  expect verdict("L8 D1 2 3") == (8, :leader)
  expect verdict("D1 L2 3 6 7") == (6, :others)
}

test "someone who can drive and lead fills only one place" {
  expect verdict("DL1 2 3 4") == (none, :driver_or_leader)
  expect verdict("DL1 2 3 4 D7") == (7, :driver_or_leader)
  expect verdict("DL1 2 3 4 L7") == (7, :driver_or_leader)
  expect verdict("DL1 DL2 3") == (none, :others)
}

test "spare drivers and leaders ride as the two others" {
  expect verdict("D1 D2 D3 L4") == (4, :leader)
  expect verdict("DL1 DL2 DL3 DL4") == (4, :others)
}

test "when several arrive in the last minute, the scarcer kind is named" {
  expect verdict("L1 2 5 D5") == (5, :driver)
  expect verdict("1 2 D5 L5") == (5, :driver_and_leader)
}

test "a crew that slept at the station waits for nobody" {
  expect verdict("D0 L0 0 0 4") == (0, :nobody)
  expect verdict("D0 L0 0 1") == (1, :others)
}

test "a callout with no crew says what it still lacked" {
  expect verdict("") == (none, :driver_and_leader)
  expect verdict("L1 2 3 4 5") == (none, :driver)
  expect verdict("D1 2 3 L1440") == (1440, :leader)
}

type EarlyMinute = Int where 0 <= it <= 6

// This counts heads, where the code hands out places.
fn is_enough(present: [Qualifications]) -> Bool {
  present.size >= 4
    and present.any(it => it.can_drive)
    and present.any(it => it.can_lead)
    and present.count(it => it.can_drive or it.can_lead) >= 2
}

test "the minute matches a head count" (people: List<(EarlyMinute, Qualifications)>) {
  arrivals = people.map(((minutes, qualifications)) => Arrival { minutes, qualifications })
  expected = [0, 1, 2, 3, 4, 5, 6].first_where(minute => {
    is_enough(arrivals.filter(it => it.minutes <= minute).map(it => it.qualifications))
  })

  expect outcome(arrivals).departure?.minute == expected
}
