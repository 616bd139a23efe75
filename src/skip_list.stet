// Reads a skip list where it lies in its file, a node at a time. Whether what it finds can be
// trusted is decided in trust.stet.
import io
import ./format { Format }
import ./layout
import ./link
import ./model { follows, is_bottom_chain, is_on_chain, node_in }
import ./node { Entry, Node }
import ./tally { Tally }
import ./word

pub type Unreadable = not_a_skip_list | damaged(at: Size) | wrong_tally | lost_adds | stray_link

pub Unreadable is Shown {
  fn text(self) -> LogLine {
    match self {
      :not_a_skip_list => "the file isn't a skip list in this program's format"
      :damaged(at) => "the file is damaged in the part that starts at byte {at}"
      :wrong_tally => "the file is damaged: its records aren't the ones that its header vouches for"
      :lost_adds => "the file is damaged: it has newer records than its header knows of"
      :stray_link => "the file is damaged: an upper link leads off the chain, which `recover` mends"
    }
  }
}

// The file as it was when it was opened. Whoever opens it has to keep writers out meanwhile.
pub type SkipList {
  pub readonly file: io.File,
  pub readonly size: Size,
  pub readonly version: Format,
  pub readonly is_sealed: Bool,
  pub readonly tally: Tally?,
  pub readonly next_tally: Tally?,
}

pub fn open(take file: io.File) -> SkipList {
  claim if succeeds { result.file.name == file.name }
  claim every contents: List<u8> {
    if io.holds(file.name, contents) and model.has_header(contents) {
      fails io.Error or (succeeds and result.holds(contents))
    }
  }

  size = file.size()
  header = file.read_exact(0, layout.head_at) else fail Unreadable.not_a_skip_list
  version = format.of(header) else fail Unreadable.not_a_skip_list
  seal =
    word.decode(version.checked_offset(layout.seal_at), header[layout.seal_at..layout.tally_at])
  SkipList {
    file,
    size,
    version,
    is_sealed: seal == size,
    tally: read_tally(version, header, layout.tally_at),
    next_tally: read_tally(version, header, layout.next_tally_at),
  }
}

fn read_tally(version: Format, header: [u8], at: Size) -> Tally? {
  if version is :first { return none }
  Tally.of(try word.decode(at, header[at..at + word.size]))
}

// Whether the file can be changed in place. Any other has to be rebuilt first.
pub fn SkipList.is_settled(self) -> Bool {
  @is_sealed and @tally is not none and @tally == @next_tally
}

pub fn SkipList.settled_tally(self) -> Tally {
  require @is_settled()

  @tally else panic("a settled file has a tally")
}

// Whether the list's reads so far have all been of a file with these contents.
pub spec fn SkipList.holds(self, contents: [u8]) -> Bool {
  io.holds(@file.name, contents)
    and model.has_header(contents)
    and @size == contents.size
    and @version == model.format_of(contents)
    and @is_sealed == model.is_sealed(contents)
    and @tally == model.tally_in(contents)
    and @next_tally == model.next_tally_in(contents)
}

// Returns none if there's no whole node there.
pub fn SkipList.node_at(self, at: Size) -> Node? {
  claim never uses files except [files.read]
  claim every contents: List<u8> {
    if succeeds and @holds(contents) { result == node_in(contents, at) }
  }

  start = try @file.read_exact(at, node.fixed_size)
  size = node.stated_size(start)
  if size > @size - at { return none }  // A damaged size mustn't be allocated.
  node.decode(@version, at, try @file.read_exact(at, size))
}

pub fn SkipList.head(self) -> Node {
  if @node_at(@version.head_at) is some(head) and head.is_head() { return head }
  fail Unreadable.damaged(@version.head_at)
}

// Takes one step along the bottom chain. Keys have to rise, so a walk can't go in circles.
pub fn SkipList.successor(self, current: Node) -> Node? {
  claim every contents: List<u8>, chain: List<Entry> {
    if @holds(contents)
        and is_bottom_chain(contents, chain)
        and is_on_chain(contents, chain, current) {
      fails io.Error or (succeeds and follows(chain, current, result))
    }
  }

  claim every contents: List<u8> {
    if succeeds and @holds(contents) and result is some(next) { node_in(contents, next.at) == next }
  }

  if current.next == link.end { return none }
  next = @node_at(current.next) else fail Unreadable.damaged(current.next)
  if next.key() <= current.key() { fail Unreadable.damaged(current.at) }
  next
}

// Returns every record's node, by the bottom chain alone.
pub fn SkipList.walk(self) -> List<Node> {
  claim never uses files except [files.read]
  claim every contents: List<u8>, chain: List<Entry> {
    if @holds(contents) and is_bottom_chain(contents, chain) {
      fails io.Error or (succeeds and result.map(found => found.entry()) == chain[1..])
    }
  }

  // A walk never passes off part of a broken chain as the whole.
  claim every contents: List<u8> {
    if succeeds and @holds(contents) {
      model.has_nodes(contents, result) and model.were_read(contents, result)
    }
  }

  var nodes = List<Node>(), current = @head()
  spec var passed = List<Entry>()
  loop {
    invariant (passed + [current.entry()])[1..] == nodes.map(found => found.entry())
    invariant every contents: List<u8> {
      if @holds(contents) {
        model.is_chain_up_to(contents, passed + [current.entry()], current.next)
          and model.were_read(contents, nodes)
      }
    }

    invariant every contents: List<u8>, chain: List<Entry> {
      if @holds(contents) and is_bottom_chain(contents, chain) {
        nodes.size < chain.size
          and current.entry() == chain[nodes.size]
          and node_in(contents, current.at) == current
          and nodes.map(found => found.entry()) == chain[1..nodes.size + 1]
      }
    }

    after = @successor(current)
    prove every contents: List<u8> {
      if @holds(contents) and after is none { model.has_nodes(contents, nodes) }
    } by {
      model.a_finished_walk_has_the_nodes(contents, passed + [current.entry()], nodes)
    }

    prove every contents: List<u8> {
      if @holds(contents) and after is some(next) {
        model.is_chain_up_to(contents, passed + [current.entry()] + [next.entry()], next.next)
      }
    } by {
      if after is some(next) {
        model.a_walk_grows_by_a_step(contents, passed + [current.entry()], next)
      }
    }

    spec passed = passed + [current.entry()]
    current = after else return nodes
    nodes.push(current)
  }
}
