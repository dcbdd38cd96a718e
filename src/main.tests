// The tests that run the whole server are in scenes/, with a file for each subject. Their other
// helpers are in scenes/station.tests.
import server/scenarios

// Quinn is the quartermaster, and Ann and Bo are staff.
pub fn with_server(scene: fn()) {
  tokens = [
    "QUARTERMASTER_TOKENS=quinn:[REDACTED]quinn",
    "STAFF_TOKENS=ann:[REDACTED]ann,bo:[REDACTED]bo",
  ]

  scenarios.run(main, settings: tokens, scene)
}
