import ../../share/crew { Lack }
import ../../share/samples { summary_at }
import ../../share/summary { Verdict }

fn median_of(minutes: List<Minutes?>) -> Minutes? {
  median(minutes.map(minute => summary_at("10:00", minute)))
}

test "callouts with no crew count as the slowest" {
  expect median_of([9, 3, 5]) == 5
  expect median_of([9, 3, 5, none, none]) == 9
  expect median_of([4, none]) == 4
  expect median_of([4, none, none]) is none
}

test "half had a crew by the median, and fewer than half before it" (minutes: List<Minutes?>) {
  found = median_of(minutes)
  by_then = minutes.count(it => it is some(minute) and minute <= (found else 1440))
  if found is some(middle) {
    expect by_then * 2 >= minutes.size
    expect minutes.count(it => it is some(minute) and minute < middle) * 2 < minutes.size
  } else {
    expect minutes.is_empty() or by_then * 2 < minutes.size
  }
}

test "causes that tie are all named, and having no wait isn't a cause" {
  at_once = summary_at("01:00", 0, :nobody)
  late = [summary_at("10:00", 5, :others), summary_at("11:00", none, :driver)]
  expect main_shortage([at_once, at_once] + late)
    == Shortage { causes: [:driver, :others], count: 1 }
  expect main_shortage([at_once]).causes.is_empty()
}

test "callouts that nobody came to count too, so one late leader doesn't stand for them" {
  nothing = Verdict { minute: none, lack: :driver_and_leader, turnout: 0 }
  unattended = Summary { ..summary_at("03:00", none), verdict: nothing }
  expect main_shortage([unattended, summary_at("10:00", 5, :leader), unattended])
    == Shortage { causes: [:no_arrivals], count: 2 }
}

fn shortage_of(lacks: List<Lack>) -> Shortage {
  main_shortage(lacks.map(lack => summary_at("10:00", 5, lack)))
}

test "a wait for a driver and a leader counts toward each, and isn't named itself" {
  both = Lack.driver_and_leader
  expect shortage_of([both]) == Shortage { causes: [:driver, :leader], count: 1 }
  expect shortage_of([both, both, :leader]) == Shortage { causes: [:leader], count: 3 }
  expect shortage_of([both, :driver, :others, :others])
    == Shortage { causes: [:driver, :others], count: 2 }
}

test "a wait for a second driver or leader counts only for itself" {
  expect shortage_of([:driver_or_leader, :driver_or_leader, :driver_and_leader])
    == Shortage { causes: [:driver_or_leader], count: 2 }
}
