// These tests run the real main on a simulated network, disk and clock.
import server/scenarios { checkpoint, send_sigterm, wait, write_bytes }
import ./supplier { framed, is_one, signed_in, ssid, Supplier }

with scenarios

fn with_server(scene: fn()) {
  scenarios.run(
    main,
    settings: ["--listen", "127.0.0.1:8090", "--config", "warehouse.json"],
    files: [("warehouse.json", supplier.config)],
    scene,
  )
}

// ## Sessions

test "the server greets a partner, and ends the session when neither has anything to say" {
  with_server(() => {
    acme = Supplier { name: "acme" }
    expect acme.write([]) == ["IODETTE FTP READY \r"]
    expect acme.say(ssid("ACME", "ANVIL", "02000BNNN003N"))
      == [ssid("DEPOT", "HELLO", "02000BNNN003N")]

    ending = write_bytes("acme", framed("R"), 1s)
    expect ending.bytes() == framed("F00000\r")
    expect ending.is_closed()
  })
}

test "the answer takes the smaller limits, mirrors the direction and declines what's left out" {
  with_server(() => {
    expect Supplier { name: "a" }.open("99999SYNY999N") == [ssid("DEPOT", "HELLO", "16384RNNN064N")]
    expect Supplier { name: "b" }.open("00128RNNN001N") == [ssid("DEPOT", "HELLO", "00128SNNN001N")]
  })
}

test "a bad start is refused with its own code, and gives no password away" {
  with_server(() => {
    good = ssid("ACME", "ANVIL", "02000BNYN003N")
    cases = [
      (ssid("NOBODY", "ANVIL", "02000BNYN003N"), "F03"),
      (ssid("ACME", "NUT", "02000BNYN003N"), "F04"),
      (ssid("ACME", "", "02000BNYN003N"), "F04"),
      (ssid("ACME", "ANVIL", "02000BNYN003Y"), "F12"),
      (ssid("ACME", "ANVIL", "00127BNYN003N"), "F06"),
      (ssid("ACME", "ANVIL", "02000BNYN000N"), "F06"),
      (ssid("ACME", "ANVIL", "02000XNYN003N"), "F06"),
      (good.replace("X5", "X4"), "F10"),
      (good + " ", "F07"),
      (good.trim_end(), "F07"),
      ("R", "F02"),
      ("?", "F01"),
    ]
    for index, (buffer, answer) in cases {
      caller = Supplier { name: "caller {index}" }
      _ = caller.write([])
      expect is_one(caller.say(buffer), answer)
    }
  })
}

test "a bad stream header ends the session" {
  with_server(() => {
    expect is_one(signed_in("version").write([0x20, 0, 0, 5, 'R']), "F02")
    expect is_one(signed_in("empty").write([0x10, 0, 0, 4]), "F07")
    expect is_one(signed_in("huge").write([0x10, 0xff, 0xff, 0xff]), "F07")
  })
}

test "a silent partner is timed out, and a shutdown doesn't wait for one" {
  with_server(() => {
    silent = signed_in("silent")
    wait(2m)
    expect silent.write([]) == ["F09000\r"]

    idle = signed_in("idle")
    since = checkpoint()
    send_sigterm()
    expect since.exit_codes() == [0]
    expect checkpoint().at - since.at < 1000
    expect idle.write([]) == ["F05000\r"]
  })
}
