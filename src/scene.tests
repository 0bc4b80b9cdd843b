// Runs the real main on a simulated network, disk and clock.
import server/scenarios
import ./client
import ./main

// The server has three blank tapes, a, b and c, which hold `capacity` bytes each.
pub fn with_server<E>(scene: fn() fails E, capacity: Int = 10) {
  scenarios.run(
    main.main,
    settings: [
      "TOKENS=ann:{client.password}",
      "--listen=127.0.0.1:8090",
      "--tapes=tapes",
      "--capacity={capacity}",
      "--data-servers=127.0.0.1:9000,127.0.0.1:9001",
    ],
    files: [("tapes/a.tape", ""), ("tapes/b.tape", ""), ("tapes/c.tape", ""), ("outside.tape", "")],
    () => scene() catch _ { panic("the server didn't answer") },
  )
}
