// These tests run the real server on a simulated network, disk and clock. Each begins just after
// 09:00 UTC on 2027-03-01.
import server/scenarios { anonymous }

with scenarios

fn with_server(scene: fn()) { scenarios.run(main, scene) }

test "a new server has no payment types" {
  with_server(() => {
    expect anonymous().get("/payment-types").int_at("payment_types.size") == 0
  })
}
