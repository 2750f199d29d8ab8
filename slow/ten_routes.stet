// Runs test/shared_system.stet at its largest size, which takes the gate's build about a minute:
//
//     stet build
//     PROGRAM=$PWD/tmp/main DATA=$(mktemp -d) PORT=8099 URL=http://127.0.0.1:8099 \
//       stet run slow/ten_routes.stet
import /test/shared_system

fn main() { shared_system.run(route_count: 10) }
