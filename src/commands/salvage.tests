// What `salvage` gives of a damaged log.
import server/scenarios { run_command, write_file }
import ../helpers { file }
import ../link
import ../main { with_machine }
import ../node
import ./expectations {
  expect_counts, expect_damage_report, expect_output, expect_salvaged, run_unread,
}
import ./logs {
  add_green, crashed, iron, lines_of_greens, node_of_green, old_greens, overwrite, saved_bytes,
  with_either_format, with_greens, with_log, with_lost_link,
}

type Green = Int where 1 <= it <= 6
type History = List<Green> where it.size <= 12

// Offsets are taken modulo the file's size.
type Harm =
  | flip(at: u16, bits: u8)
  | fill(at: u16, size: u8, byte: u8)
  | misplace(at: u16, size: u8, from: u16)
  | overwrite_start(size: u8, byte: u8)
  | cut_end(size: u8)

fn Harm.apply(self, edit bytes: List<u8>) {
  if bytes.is_empty() { return }
  (was, end) = (copy bytes, bytes.size)
  match self {
    :flip(at, bits) => bytes[Int(at) % end] ^= bits
    :fill(at, size, byte) => for index in 0..size { bytes[(Int(at) + index) % end] = byte }
    :misplace(at, size, from) => for index in 0..size {
      bytes[(Int(at) + index) % end] = was[(Int(from) + index) % end]
    }
    :overwrite_start(size, byte) => bytes[..min(size, end)].fill(byte)
    :cut_end(size) => bytes.truncate(max(end - size, 0))
  }
}

test "salvage prints what a scan does, and nothing of a file that's been replaced" with scenarios {
  with_machine(() => {
    add_green(2)
    expect_output("log add green-10 2027-03-01 fertilize 'iron, 2 kg'", "added\n")
    expect_output("log add green-1 2027-03-15 spray", "added\n")
    expect_output("log remove green-2 2027-03-01 spray", "removed\n")
    expect_output(
      "log salvage",
      "green-1\t2027-03-15\tspray\t\ngreen-10\t2027-03-01\tfertilize\tiron, 2 kg\n",
    )

    write_file(file, "green-1\t2027-03-15\tspray\tthis is plain text, written over the whole log\n")
    expect_salvaged("")
  })
}

test "a flipped bit costs just the treatment that it's in" with scenarios {
  with_greens(60, () => {
    overwrite(node_of_green(11) + node.fixed_size, "f")
    expect_damage_report("log scan")
    expect_damage_report("log recover")
    expect_output("log add tee-1 2027-03-02 seed", "added\n")
    write_file(file, crashed(saved_bytes()))

    others = List.filled_by(60, index => index + 1).filter(number => number != 11)
    expect_salvaged(lines_of_greens(others) + "tee-1\t2027-03-02\tseed\t\n")
  })
}

test "whatever the damage, salvage gives just the logged treatments that it didn't touch" (
  history: History,
  harms: List<Harm>,
) with scenarios {
  with_greens(1, () => {
    var logged = Map.of_pairs([(1, node_of_green(1))])
    for number in history {
      if logged.swap_remove(number) is none {
        logged[number] = saved_bytes().size
        add_green(number)
      } else {
        expect_output("log remove green-{number} 2027-03-01 spray", "removed\n")
      }
    }

    whole = saved_bytes()
    var bytes = copy whole
    for harm in harms.first_items(3) { harm.apply(edit bytes) }
    write_file(file, bytes)

    scanned = run_command("log scan")
    if scanned.exit_code == 0 {
      expect scanned.stdout == lines_of_greens(logged.keys())
      expect run_command("log salvage") == scanned
      return
    }

    // A treatment doesn't need its links.
    logged.retain((number, at) => {
      end = at + node.fixed_size + "green-{number}\t2027-03-01\tspray".size
      bytes.slice(at + link.size, end) == whole[at + link.size..end]
    })

    expect_salvaged(lines_of_greens(logged.keys()))
  })
}

test "salvage reads either format without its header, and leaves out removals" with scenarios {
  with_either_format(() => {
    overwrite(0, List.filled(100, u8(0xff)))
    overwrite(node_of_green(2) + 3, [1])  // This one was removed.
    overwrite(node_of_green(7) + node.fixed_size, "f")
    expect_salvaged(lines_of_greens(old_greens.filter(number => number != 7)))
  })
}

test "what salvage printed starts a log that scans the same" with scenarios {
  with_lost_link(() => {
    salvaged = run_command("log salvage").stdout
    expect_counts("new import -", salvaged, "added 5, skipped 0")
    expect_output("new scan", salvaged)
  })
}

test "salvaged lines that are lost aren't passed off as all that's left" with scenarios {
  with_log(() => {
    overwrite(0, "damage")
    outcome = run_unread("log salvage")
    expect outcome.exit_code == 141 and outcome.stderr.contains("couldn't be printed")
  })
}
