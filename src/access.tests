import system { FakeEnv }

test "staff are optional, and can't share a quartermaster's token" with Env = FakeEnv.new() {
  Env.vars["QUARTERMASTER_TOKENS"] = "quinn:the-secret-token-of-quinn"
  expect crew_from_env() succeeds
  Env.vars["STAFF_TOKENS"] = "ann:the-secret-token-of-ann"
  expect crew_from_env() succeeds
  Env.vars["STAFF_TOKENS"] = "ann:the-secret-token-of-quinn"
  expect crew_from_env() fails _
}
