// A scene starts on Monday 1 March 2027, just after 06:00 by the station's clock.
import test_tabs { css }
import time
import server/scenarios { anonymous, kill, start }
import ./account { signed_in }
import ./main { play }
import ./people { invited }

// `when` is written as in "2027-02-10 14:30".
pub fn alarm(when: Str, place: Str = "") -> Details {
  Details {
    date: time.Date.parse(when[..10]) else panic("not a date"),
    time: time.TimeOfDay.parse(when[11..]) else panic("not a time"),
    kind: :building_fire,
    place,
  }
}

test "a callout is recorded once, even if it's sent again after a restart" with scenarios {
  play(() => {
    captain = signed_in("captain")
    same_call = captain.with_header("idempotency-key", "k1")
    id = same_call.send(Server.callouts.record(alarm("2027-02-10 14:30")))
    kill()
    start([])
    expect same_call.send(Server.callouts.record(alarm("2027-02-10 14:30"))) == id
    expect captain.send(Server.callouts.list()).size == 1
  })
}

test "a callout can't be later than the station's clock" with scenarios {
  play(() => {
    captain = signed_in("captain")
    _ = captain.send(Server.callouts.record(alarm("2027-03-01 06:00")))
    expect captain.send(Server.callouts.record(alarm("2027-03-01 06:30"))) fails e
      and e.message.contains("hasn't come yet")
  })
}

test "a volunteer can't record a callout, and a visitor can't list them" with scenarios {
  play(() => {
    recording = Server.callouts.record(alarm("2027-02-10 14:30"))
    expect invited("Ana").0.send(recording) fails e and e.kind is :forbidden
    expect anonymous().send(Server.callouts.list()) fails e and e.kind is :signed_out
  })
}

test "callouts are listed by their alarms, latest first" with scenarios, test_tabs {
  play(() => {
    captain = signed_in("captain")
    _ = captain.send(Server.callouts.record(alarm("2027-02-10 14:30", "Plaza")))
    _ = captain.send(Server.callouts.record(alarm("2027-02-11 03:00", "Port")))
    _ = captain.send(Server.callouts.record(alarm("2027-02-10 09:00", "Market")))
    expect captain.open_tab("/").texts(css("li small")) == ["Port", "Plaza", "Market"]
  })
}
