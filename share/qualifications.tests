import ./samples { day, period }

test "a qualification counts from its first day through its last, and again if it's renewed" {
  history = History {
    periods: [
      period(:driver, "2026-09-01"),
      period(:driver, "2020-03-10", "2025-03-09"),
      period(:leader, "2025-01-01", "2025-12-31"),
    ],
  }

  expect history.held_on(day("2020-03-09")) == Qualifications {}
  expect history.held_on(day("2020-03-10")) == Qualifications { can_drive: true }
  expect history.held_on(day("2025-03-09")) == Qualifications { can_drive: true, can_lead: true }
  expect history.held_on(day("2025-03-10")) == Qualifications { can_lead: true }
  expect history.held_on(day("2026-08-31")) == Qualifications {}
  expect history.held_on(day("9999-12-31")) == Qualifications { can_drive: true }
}
