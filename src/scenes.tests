// What the scenes share. A scene runs the real server on a simulated network, disk and clock.
import sim
import time
import server/scenarios { TestClient, checkpoint, move_clock }
import ./main
import ./requests { found, hire, set_deadline, sign_up }

pub fn with_server(scene: fn()) { scenarios.run(main.main, scene) }

// Runs a scene in which a request reaches the store within about a millisecond.
pub fn with_exact_times(scene: fn()) {
  sim.set_max_delay(0ms)
  with_server(scene)
}

// A time such as "09:00:00", on the day after the one on which a scene starts.
pub fn today(time_of_day: Str) -> Text { "2027-03-02T{time_of_day}Z" }

// Sets the clock, and gives the server no time to notice.
pub fn at(time_of_day: Str) {
  moment = time.parse(today(time_of_day)) else panic("not a time")
  move_clock(moment - Moment.from_ms(checkpoint().at))
}

// For a request that starts a period, and has to be rounded up to this second and not the next.
pub fn just_before(time_of_day: Str) {
  at(time_of_day)
  move_clock(-10ms)
}

pub data Company {
  acme: Text,
  ann: TestClient,
  dee: TestClient,
  fay: TestClient,
  gil: TestClient,
  hal: TestClient,
}

// A workspace with three members. Ann is its admin, Dee leads design and Fay leads finance. Gil and
// Hal have accounts, but aren't members.
pub fn company(places: Int = 4, period: Int = 0) -> Company {
  ann = sign_up("ann")
  acme = found(ann, places, ["design", "sales", "finance"])
  dee = hire(ann, acme, "dee", "design", "lead")
  fay = hire(ann, acme, "fay", "finance", "lead")
  if period > 0 { expect set_deadline(ann, acme, period).status() == 200 }
  Company { acme, ann, dee, fay, gil: sign_up("gil"), hal: sign_up("hal") }
}
