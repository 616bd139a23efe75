// Reads a skip list where it lies in its file, a node at a time.
import io
import ./format { Format }
import ./layout
import ./link
import ./model { follows, is_bottom_chain, is_on_chain, node_in, records_on }
import ./node { Entry, Node, Record }
import ./scavenge
import ./tally { Tally }
import ./word

pub type Unreadable = not_a_skip_list | damaged(at: Size) | wrong_tally | lost_adds | stray_link

pub Unreadable is Shown {
  fn text(self) -> LogLine {
    match self {
      :not_a_skip_list => "the file isn't a skip list in this program's format"
      :damaged(at) => "the file is damaged in the part that starts at byte {at}"
      :wrong_tally => "the file is damaged: its records aren't the ones that its header vouches for"
      :lost_adds => "the file is damaged: it has newer records than its header knows of"
      :stray_link => "the file is damaged: an upper link leads off the chain, which `recover` mends"
    }
  }
}

// The file as it was when it was opened. Whoever opens it has to keep writers out meanwhile.
pub type SkipList {
  pub readonly file: io.File,
  pub readonly size: Size,
  pub readonly version: Format,
  pub readonly is_sealed: Bool,
  tally: Tally?,
  next_tally: Tally?,
}

pub fn open(take file: io.File) -> SkipList {
  claim if succeeds { result.file.name == file.name }
  claim every contents: List<u8> {
    if io.holds(file.name, contents) and model.has_header(contents) {
      fails io.Error or (succeeds and result.holds(contents))
    }
  }

  size = file.size()
  header = file.read_exact(0, layout.head_at) else fail Unreadable.not_a_skip_list
  version = format.of(header) else fail Unreadable.not_a_skip_list
  seal =
    word.decode(version.checked_offset(layout.seal_at), header[layout.seal_at..layout.tally_at])
  SkipList {
    file,
    size,
    version,
    is_sealed: seal == size,
    tally: read_tally(version, header, layout.tally_at),
    next_tally: read_tally(version, header, layout.next_tally_at),
  }
}

fn read_tally(version: Format, header: [u8], at: Size) -> Tally? {
  if version is :first { return none }
  Tally.of(try word.decode(at, header[at..at + word.size]))
}

// Whether the file can be changed in place. Any other has to be rebuilt first.
pub fn SkipList.is_settled(self) -> Bool {
  @is_sealed and @tally is not none and @tally == @next_tally
}

pub fn SkipList.settled_tally(self) -> Tally {
  require @is_settled()

  @tally else panic("a settled file has a tally")
}

// Whether the list's reads so far have all been of a file with these contents.
pub spec fn SkipList.holds(self, contents: [u8]) -> Bool {
  io.holds(@file.name, contents)
    and model.has_header(contents)
    and @size == contents.size
    and @version == model.format_of(contents)
    and @is_sealed == model.is_sealed(contents)
    and @tally == model.tally_in(contents)
    and @next_tally == model.next_tally_in(contents)
}

// Returns none if there's no whole node there.
pub fn SkipList.node_at(self, at: Size) -> Node? {
  claim never uses files except [files.read]
  claim every contents: List<u8> {
    if succeeds and @holds(contents) { result == node_in(contents, at) }
  }

  start = try @file.read_exact(at, node.fixed_size)
  size = node.stated_size(start)
  if size > @size - at { return none }  // A damaged size mustn't be allocated.
  node.decode(@version, at, try @file.read_exact(at, size))
}

pub fn SkipList.head(self) -> Node {
  if @node_at(@version.head_at) is some(head) and head.is_head() { return head }
  fail Unreadable.damaged(@version.head_at)
}

// Takes one step along the bottom chain. Keys have to rise, so a walk can't go in circles.
pub fn SkipList.successor(self, current: Node) -> Node? {
  claim every contents: List<u8>, chain: List<Entry> {
    if @holds(contents)
        and is_bottom_chain(contents, chain)
        and is_on_chain(contents, chain, current) {
      fails io.Error or (succeeds and follows(chain, current, result))
    }
  }

  claim every contents: List<u8> {
    if succeeds and @holds(contents) and result is some(next) { node_in(contents, next.at) == next }
  }

  if current.next == link.end { return none }
  next = @node_at(current.next) else fail Unreadable.damaged(current.next)
  if next.key() <= current.key() { fail Unreadable.damaged(current.at) }
  next
}

// Returns every record's node, by the bottom chain alone.
pub fn SkipList.walk(self) -> List<Node> {
  claim never uses files except [files.read]
  claim every contents: List<u8>, chain: List<Entry> {
    if @holds(contents) and is_bottom_chain(contents, chain) {
      fails io.Error or (succeeds and result.map(found => found.entry()) == chain[1..])
    }
  }

  // A walk never passes off part of a broken chain as the whole.
  claim every contents: List<u8> {
    if succeeds and @holds(contents) {
      model.has_nodes(contents, result) and model.were_read(contents, result)
    }
  }

  var nodes = List<Node>(), current = @head()
  spec var passed = List<Entry>()
  loop {
    invariant (passed + [current.entry()])[1..] == nodes.map(found => found.entry())
    invariant every contents: List<u8> {
      if @holds(contents) {
        model.is_chain_up_to(contents, passed + [current.entry()], current.next)
          and model.were_read(contents, nodes)
      }
    }

    invariant every contents: List<u8>, chain: List<Entry> {
      if @holds(contents) and is_bottom_chain(contents, chain) {
        nodes.size < chain.size
          and current.entry() == chain[nodes.size]
          and node_in(contents, current.at) == current
          and nodes.map(found => found.entry()) == chain[1..nodes.size + 1]
      }
    }

    after = @successor(current)
    prove every contents: List<u8> {
      if @holds(contents) and after is none { model.has_nodes(contents, nodes) }
    } by {
      model.a_finished_walk_has_the_nodes(contents, passed + [current.entry()], nodes)
    }

    prove every contents: List<u8> {
      if @holds(contents) and after is some(next) {
        model.is_chain_up_to(contents, passed + [current.entry()] + [next.entry()], next.next)
      }
    } by {
      if after is some(next) {
        model.a_walk_grows_by_a_step(contents, passed + [current.entry()], next)
      }
    }

    spec passed = passed + [current.entry()]
    current = after else return nodes
    nodes.push(current)
  }
}

// If the header went back along with the links, an older chain matches its tally. But the nodes
// that were added since still lie past all of that chain's. A crash leaves only one there, since
// the next change recovers first.
fn SkipList.has_lost_adds(self, nodes: [Node]) -> Bool {
  claim never uses files except [files.read]
  claim every contents: List<u8> {
    if succeeds and @holds(contents) {
      result == model.has_lost_adds(contents, nodes.map(found => found.entry()))
    }
  }

  if @is_sealed { return false }
  from = if nodes.map(found => found.at).max() is some(newest) { newest + 1 } else { 0 }
  bytes = @file.read_all()
  first = scavenge.next_logged(bytes, from) else return false
  scavenge.next_logged(bytes, first + 1) is not none
}

// Returns every record, if the header vouches for them.
pub fn SkipList.records(self) -> List<Record> {
  claim never uses files except [files.read]
  claim every contents: List<u8>, chain: List<Entry> {
    if @holds(contents) and is_bottom_chain(contents, chain) and model.checks_out(contents, chain) {
      fails io.Error or (succeeds and result == records_on(chain))
    }
  }

  // A chain that's whole, but isn't the one that the changes left, isn't passed off either.
  claim every contents: List<u8> {
    if succeeds and @holds(contents) { model.vouches_for(contents, result) }
  }

  nodes = @walk()
  @check_chain(nodes)
  nodes.map(found => found.record())
}

// Like `records`, but also makes sure that every search of the file agrees with them.
pub fn SkipList.searchable_records(self) -> List<Record> {
  claim never uses files except [files.read]
  claim every contents: List<u8>, chain: List<Entry> {
    if @holds(contents)
        and model.is_searchable(contents, chain)
        and model.checks_out(contents, chain) {
      fails io.Error or (succeeds and result == records_on(chain))
    }
  }

  claim every contents: List<u8> {
    if succeeds and @holds(contents) {
      model.vouches_for(contents, result) and model.is_searchable_for(contents, result)
    }
  }

  nodes = @walk()
  @check_chain(nodes)
  if @is_sealed and @has_stray_link(nodes) { fail Unreadable.stray_link }
  nodes.map(found => found.record())
}

// Whether an upper link leads to a readable node that's off the chain, as when the writes that
// removed it were lost.
fn SkipList.has_stray_link(self, nodes: [Node]) -> Bool {
  claim never uses files except [files.read]
  claim every contents: List<u8>, chain: List<Entry> {
    if @holds(contents) and model.is_walk_of(contents, chain, nodes) {
      fails io.Error or (succeeds and result == not model.no_link_leads_astray(contents, chain))
    }
  }

  head = @head()
  on_chain = Set.of([head.at] + nodes.map(found => found.at))
  prove every contents: List<u8>, chain: List<Entry> {
    if @holds(contents) and model.is_walk_of(contents, chain, nodes) {
      head.entry() == chain[0] and are_offsets_of(on_chain, chain)
    }
  }

  if @leads_astray(head, on_chain) { return true }
  for done, owner in nodes {
    invariant every contents: List<u8>, chain: List<Entry> {
      if @holds(contents) and model.is_walk_of(contents, chain, nodes) {
        every i in 0..done + 1 { not model.leads_astray(contents, chain, chain[i]) }
      }
    }

    if @leads_astray(owner, on_chain) { return true }
  }

  false
}

spec fn are_offsets_of(offsets: Set<Size>, chain: [Entry]) -> Bool {
  (every entry in chain { offsets.has(entry.at) }) and every at in offsets {
    any entry in chain { entry.at == at }
  }
}

fn SkipList.leads_astray(self, owner: Node, on_chain: Set<Size>) -> Bool {
  claim never uses files except [files.read]
  claim every contents: List<u8>, chain: List<Entry> {
    if @holds(contents)
        and is_bottom_chain(contents, chain)
        and are_offsets_of(on_chain, chain)
        and node_in(contents, owner.at) == owner {
      fails io.Error or (succeeds and result == model.leads_astray(contents, chain, owner.entry()))
    }
  } by {
    if node_in(contents, owner.at) == owner { model.a_node_is_its_bytes(contents, owner) }
  }

  for level in 0..owner.height {
    invariant every contents: List<u8>, chain: List<Entry> {
      if @holds(contents) and is_bottom_chain(contents, chain) and are_offsets_of(on_chain, chain) {
        every lower in 0..level { not model.is_stray(contents, chain, owner.upper_link(lower)) }
      }
    }

    at = Size.of(owner.upper_link(level)) else continue
    if at != link.end and not on_chain.has(at) and @node_at(at) is not none { return true }
  }

  false
}

// Fails unless the header vouches for a walk's nodes.
fn SkipList.check_chain(self, nodes: [Node]) {
  total = tally.add_up(nodes)
  if @version is :current
      and @tally != total
      and @next_tally != total
      and not @has_late_tally(total) {
    fail Unreadable.wrong_tally
  }

  if @has_lost_adds(nodes) { fail Unreadable.lost_adds }
}

fn SkipList.has_late_tally(self, total: Tally) -> Bool {
  not @is_sealed
    and @tally is some(stated)
    and @next_tally is some(next)
    and scavenge.is_one_change_behind(@file.read_all(), stated, next, total)
}
