// A rescheduling happens whole or not at all, and one that's confirmed survives a crash.
import server/scenarios {
  close, kill, power_loss, send_sigterm, set_disk_fault, start, wait, write_bytes,
  write_bytes_until,
}
import ./scene { commit_sample, departures, send, sign_in, with_server }

with scenarios

test "a commit survives a power failure, and an open transaction doesn't" {
  with_server(() => {
    sign_in("before")
    expect send("before", "BEGIN\nPATH bridge 500\nCOMMIT") == "OK\nOK\nOK 1"
    expect send("before", "BEGIN\nPATH tunnel 500") == "OK\nOK"

    power_loss()
    start([])
    sign_in("after", "bilal")
    expect send("after", "SHOW PATH bridge") == "OK PATH bridge 500"
    expect send("after", "SHOW PATH tunnel") == "ERR missing path tunnel"
  })
}

test "whatever fails, a rescheduling is whole or absent, and whole if it was confirmed" {
  with_server(() => {
    commit_sample("a")
    var reply = ""
    simulate(() => {
      reply = send("a", "BEGIN\nSHIFT near 60\nSHIFT far 60\nCOMMIT")
    })

    found = departures()
    if reply.ends_with("OK 2") {
      expect found == ["07:00", "07:30"]
    } else if reply.ends_with("ERR unsaved") {
      expect found == ["06:00", "06:30"]
    } else {
      expect found == ["06:00", "06:30"] or found == ["07:00", "07:30"]
    }
  })
}

test "a commit is confirmed once it's saved, though more requests are waiting" {
  with_server(() => {
    commit_sample("a")
    set_disk_fault(:slow(1s))
    lines = "BEGIN\nSHIFT far 1\nCOMMIT\n".repeat(9)
    replies = write_bytes_until("a", lines, 3_500ms, _ => false).bytes().utf8_lossy()
    expect departures() == ["06:00", "06:33"]
    expect replies == "OK\nOK\nOK 1\n".repeat(3) + "OK\nOK\n"
  })
}

test "a full disk leaves every departure as it was" {
  with_server(() => {
    commit_sample("a")
    set_disk_fault(:full)
    expect send("a", "BEGIN\nSHIFT near 60\nSHIFT far 60\nCOMMIT") == "OK\nOK\nOK\nERR unsaved"
    expect departures() == ["06:00", "06:30"]

    // Nor is any of it saved with the next commit, once there's room.
    set_disk_fault(:ok)
    wait(10s)
    sign_in("b")
    expect send("b", "BEGIN\nSHIFT far 1\nCOMMIT") == "OK\nOK\nOK 1"
    power_loss()
    start([])
    expect departures() == ["06:00", "06:31"]
  })
}

test "a commit whose sync fails isn't called unsaved, and is whole or absent after a restart" {
  with_server(() => {
    commit_sample("a")
    set_disk_fault(:error)
    expect send("a", "BEGIN\nSHIFT near 60\nSHIFT far 60\nCOMMIT") == "OK\nOK\nOK\nERR unsure"
    kill()
    set_disk_fault(:ok)
    start([])
    found = departures()
    expect found == ["06:00", "06:30"] or found == ["07:00", "07:30"]
  })
}

test "a shutdown waits for a commit that's being saved, and confirms it" {
  with_server(() => {
    commit_sample("a")
    expect send("a", "BEGIN\nSHIFT far 60") == "OK\nOK"
    set_disk_fault(:slow(3s))
    expect write_bytes("a", "COMMIT\n", 1s).bytes() == ""
    send_sigterm()
    expect write_bytes("a", "", 1s).bytes() == "OK 1\n"
    set_disk_fault(:ok)
    start([])
    expect departures() == ["06:00", "07:30"]
  })
}

test "a dropped connection or a shutdown discards an open transaction" {
  with_server(() => {
    commit_sample("a")
    expect send("a", "BEGIN\nSHIFT far 60") == "OK\nOK"
    if each(true, false) {
      // A COMMIT whose line never ends isn't a request.
      _ = write_bytes("a", "COMMIT", 1s)
      close("a")
    } else {
      send_sigterm()
      start([])
    }

    expect departures() == ["06:00", "06:30"]
  })
}
