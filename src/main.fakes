// The fake network, disk and arguments that a test gets by saying `with main`.
import fake_net
import system { FakeDisk, FakeEnv }

pub const test_port = 8090

with fake_net, Fs, Disk, FileInfo, FileControl = FakeDisk.new()

with Env = FakeEnv {
  arguments: ["--listen", "127.0.0.1:{test_port}"],
  vars: Map.of_pairs([("TZ", "UTC")]),
  trusts_arguments: true,
}
