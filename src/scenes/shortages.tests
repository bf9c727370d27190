// What cooks report: shortages, returns and counts.
import server/scenarios { power_loss, start, wait, write_bytes }
import ./helpers { counts, publish, send, shortages, with_server }

with scenarios

// ## Shortages and returns

test "a shortage lasts until its return, and repeating either one changes nothing" {
  with_server(() => {
    expect send("ann", "OUT rocket basil basil") == ["OK"]
    expect shortages() == ["basil", "rocket"]

    first_report = send("ann", "SHORTAGES")
    wait(5s)
    expect send("ann", "OUT basil") == ["OK"]
    expect send("ann", "SHORTAGES") == first_report

    expect send("ann", "BACK basil\nBACK basil") == ["OK", "OK"]
    expect shortages() == ["rocket"]
  })
}

test "a malformed request changes nothing" {
  with_server(() => {
    for request in ["OUT", "BACK", "OUT basil Rocket", "SHORTAGES now"] {
      expect send("ann", request) == ["ERR bad"]
    }

    expect shortages() == []
  })
}

test "a line that isn't a command closes the connection, and the lines after it aren't run" {
  with_server(() => {
    reply = write_bytes("ann", "HELLO\nOUT basil\n", 1s)
    expect reply.bytes() == "ERR unknown\n" and reply.is_closed()
    expect shortages() == []
  })
}

test "a line can have 4,096 bytes, and no more" {
  with_server(() => {
    expect send("ann", "OUT basil".pad_end(4_096)) == ["OK"]
    expect send("ann", "OUT rocket".pad_end(4_097)) == ["ERR too-long"]
    expect shortages() == ["basil"]
  })
}

// ## Counts

test "a count replaces an earlier count or shortage, and COUNTS lists them by name" {
  with_server(() => {
    for request in ["OUT basil", "COUNT pesto 9999", "COUNT lemon 3", "COUNT basil 1"] {
      publish(request)
    }

    publish("COUNT lemon 007")
    expect counts() == ["LEFT basil 1", "LEFT lemon 7", "LEFT pesto 9999"] and shortages() == []
  })
}

test "OUT, BACK and a count of 0 each end a count" {
  with_server(() => {
    for name in ["basil", "lemon", "pesto", "rice"] { publish("COUNT {name} 2") }
    for request in ["OUT basil", "BACK lemon", "COUNT pesto 0"] { publish(request) }
    expect counts() == ["LEFT rice 2"] and shortages() == ["basil", "pesto"]

    first_report = send("ann", "SHORTAGES")
    wait(5s)
    publish("COUNT basil 0")
    expect send("ann", "SHORTAGES") == first_report
  })
}

test "a count that's refused changes nothing" {
  with_server(() => {
    for portions in ["10000", "-1", "", "-0", "+1", "1.5", "1 2", "18446744073709551615", "few"] {
      expect send("ann", "COUNT lemon {portions}") == ["ERR bad"]
    }

    expect send("ann", "COUNT\nCOUNT Lemon 1\nCOUNTS lemon") == ["ERR bad", "ERR bad", "ERR bad"]
    expect send("ann", "COUNT sorbet 2") == ["ERR missing sorbet"]
    expect send("screen", "COUNT lemon 2\nCOUNT lemon 0") == ["ERR cooks-only", "ERR cooks-only"]
    expect counts() == [] and shortages() == []
  })
}

test "the log says who counted" {
  with_server(() => {
    since = scenarios.checkpoint()
    publish("COUNT lemon 3")
    publish("COUNT basil 0")
    expect since.was_logged(`"ann" says 3 left: lemon`)
    expect since.was_logged(`"ann" says out: basil`)
  })
}

test "a count is saved when other files have filled the disk, and survives a power cut" {
  with_server(() => {
    scenarios.main_host().edit_disk((edit disk) => disk.free_bytes = 0)
    publish("COUNT lemon 3")
    publish("COUNT basil 0")
    power_loss()
    start([])
    expect counts() == ["LEFT lemon 3"] and shortages() == ["basil"]
  })
}
