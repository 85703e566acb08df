// Looks in Linux's /proc for two facts about standard input that no port gives.
import io

// Returns where the next read of standard input will start, or none if the system doesn't say.
internal fn stdin_offset() -> Int? {
  for line in io.read_text("/proc/self/fdinfo/0").lines() {
    if line.strip_prefix("pos:")?.trim().to_int() is some(offset) { return offset }
  }

  none
}

// The UDP tables have a row for each socket. These are the positions of the values under "inode"
// and "drops", from 0. The heading can't be used to find them, since it has more words than a row.
const inode_column = 9
const drops_column = 12

// Returns how many packets a UDP socket has had no room for, or 0 if it's another kind.
internal fn dropped_by(inode: Int) -> Int {
  tables: List<Path> = ["/proc/self/net/udp", "/proc/self/net/udp6"]
  for path in tables {
    rows = io.read_text(path) catch io.Error { reason: :missing, .. } { continue }
    for row in rows.lines() {
      columns = row.words().list()
      if columns.get(inode_column)?.to_int() != inode { continue }
      if columns.get(drops_column)?.to_int() is some(count) { return count }
    }
  }

  0
}
