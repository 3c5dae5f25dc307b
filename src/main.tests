// These tests run the real main on a simulated network and clock.
import server/scenarios { checkpoint, send_sigterm, wait, write_bytes }

// A real second is a minute for the machine, so each `ask` takes it about six seconds.
fn with_server(scenario: fn()) {
  scenarios.run(main, settings: ["--listen", "127.0.0.1:8090", "--speed", "60"], scenario)
}

// Sends a line on the named connection, which stays open, and returns the reply.
fn ask(line: Str, connection: Str = "kitchen") -> Text {
  copy write_bytes(connection, "{line}\n", 1s).bytes().utf8_lossy().trim_suffix("\n")
}

// Returns the number that follows `key=` in a reply.
fn number(reply: Str, key: Str) -> Int {
  value = reply.words().filter_map(word => word.strip_prefix("{key}=")?.to_int()).first()
  value else panic("no {key} in {reply}")
}

test "the machine's clock runs at the speed that was asked for" with scenarios {
  with_server(() => {
    before = number(ask("STATUS"), "now")
    wait(9900ms)  // `ask` waits for the other 100 ms.
    expect 598 <= number(ask("STATUS"), "now") - before <= 602
  })
}

test "idle tanks stay full and hot" with scenarios {
  with_server(() => {
    wait(5s)
    expect ask("TANKS").lines() == [
      "OK 4",
      "tank=prewash water_ml=40000 temp_c=40.0 soil_ppm=0 detergent_ppm=0 heater=on",
      "tank=wash water_ml=60000 temp_c=66.0 soil_ppm=0 detergent_ppm=0 heater=on",
      "tank=power_rinse water_ml=40000 temp_c=74.0 soil_ppm=0 detergent_ppm=0 heater=on",
      "tank=final_rinse water_ml=20000 temp_c=86.0 soil_ppm=0 detergent_ppm=0 heater=on",
    ]
  })
}

test "a line that isn't a command closes the connection" with scenarios {
  with_server(() => {
    line = each("", "tanks", "TANKS now", "x".repeat(300))
    reply = write_bytes("kitchen", "{line}\nTANKS\n", 1s)
    expect reply.bytes() == "ERR bad_command\n"
    expect reply.is_closed()
  })
}

test "a shutdown doesn't wait for an idle client" with scenarios {
  with_server(() => {
    expect ask("TANKS").starts_with("OK 4")
    since = checkpoint()
    send_sigterm()
    expect since.exit_codes() == [0]
    elapsed_ms = checkpoint().at - since.at
    expect elapsed_ms < 1000
  })
}
