// The machine that a test gets by saying `with main`, as those in end_to_end/ do.
import sockets { FakeSignals }
import system { FakeDisk, FakeEnv, FakeLog, FakeStdout }
import unix { FakeProcess }

with Fs, Disk, FileInfo, FileControl = FakeDisk.new()
with unix.Process, unix.ProcessControl = FakeProcess { live_pids: [1, 10, 20, 21, 22, 40] }
with Env = FakeEnv { trusts_arguments: true }, Log = FakeLog {}, Stdout, Console = FakeStdout {}
with Signals = FakeSignals.new()
