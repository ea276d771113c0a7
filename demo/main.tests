import system { FakeDisk, FakeEnv, FakeLog, FakeStdout }

const checkout: [u8] = embed "checkout.seq"

// Returns the demo's exit code and output for a file with these contents.
fn run_on(contents: [u8]) -> (Int, Text) {
  var disk = FakeDisk.new(), stdout = FakeStdout.new()
  disk.files["in.seq"] = copy contents
  env = FakeEnv { arguments: ["in.seq"] }
  code = with Console = edit stdout,
      Log = FakeLog.new(),
      Env = env,
      Fs, Disk, FileInfo, FileControl = edit disk {
    main()
  }

  (Int(code), stdout.out.utf8_lossy())
}

test "the checkout is outlined, and its mistakes are found" {
  outline = """
    Participants: Shopper, Web Shop, Basket, Bank, Warehouse
    1 Shopper calls Web Shop: check out
    Basket is created
    2 loop [each item]
      2.1 Web Shop calls Basket: reserve
      2.2 Basket answers 2.1: reserved
    3 Web Shop calls Bank: charge
    4.1 alt [approved]
      4.1.1 Bank answers 3: receipt
      4.1.2.1 par []
        4.1.2.1.1 Web Shop signals Warehouse: pack
      4.1.2.2 par []
        4.1.2.2.1 Web Shop signals Shopper: confirmation
    4.2 alt [timed out]
      (the charge may still go through)
      Basket is destroyed
    5 Web Shop signals Basket: empty
    6 Web Shop answers 1: done
    warning at 12:1: this call from Web Shop to Bank may never be answered
    warning at 13:1: the ways through this block leave different calls from Web Shop to Bank open
    warning at 24:1: Basket may have been destroyed

    """

  expect run_on(checkout) == (0, outline)
}

expect run_on("loop") == (1, "")

test "with no arguments, the demo logs its usage, prints nothing and exits with 2" {
  var stdout = FakeStdout.new(), log = FakeLog.new()
  code = with Console = edit stdout,
      Log = edit log,
      Env = FakeEnv { arguments: [] },
      Fs, Disk, FileInfo, FileControl = FakeDisk.new() {
    main()
  }

  expect code == 2 and stdout.out.is_empty() and log.lines == ["usage: demo FILE"]
}

const retry: [u8] = embed "retry.seq"

test "a break and a stop are outlined, and the exit that's at fault is found" {
  outline = """
    Participants: Client, Server, Worker
    1 Client calls Server: get
    2 stop [no token]
      2.1 Server answers 1: 401
    3 loop [three tries]
      3.1 Server calls Worker: fetch
      3.2 break [ok]
        3.2.1 Worker answers 3.1: page
      3.3 Worker answers 3.1: busy
      3.4 stop [shutting down]
    4 Server answers 1: done
    warning at 2:1: this call from Client to Server may never be answered
    warning at 12:3: this block may end the conversation with a call or an activation still open

    """

  expect run_on(retry) == (0, outline)
}
