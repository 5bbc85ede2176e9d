// The links that have been opened since the last move. Each has a key of its own in the browser's
// storage, so tabs that open links at once can't write over each other, or over the save.
// receiving.stet tells a link's whole way through here.
import page
import ./link
import ./progress { WaitingLink }
import ./village { Village }

// A key ends with the link's id, which is its place in the queue and a random part to settle ties.
const prefix = "rain-on-the-plans.link."

var stored: List<WaitingLink> = read_all([])

// The browser wouldn't store these, so only this tab has them.
var unstored: List<WaitingLink> = []

// Every tab has them in the same order, so all agree on which there's room for.
pub live links = (@stored + @unstored).sorted_by(waiting => (place(waiting.id), waiting.id[..]))

// The ids of the links that this tab opened.
pub var opened_here: List<Text> = []

// An id that's been edited by hand goes first.
fn place(id: Str) -> Int { u32.of(id.cut('.').0.to_int() else 0) else 0 }

// Returns false if the browser wouldn't store it.
pub fn add(code: Str, village: Village) -> Bool {
  proved require village.is_received and link.is_fit_to_send(village)

  last_place = @links.last().map(waiting => place(waiting.id)) else 0
  waiting = WaitingLink("{last_place + 1}.{page.uuid()}", village)
  @opened_here.push(waiting.id)
  is_stored = Storage.set(:local, "{prefix}{waiting.id}", code)
  if is_stored { @stored.push(waiting) } else { @unstored.push(waiting) }
  is_stored
}

pub fn remove(id: Str) {
  _ = Storage.set(:local, "{prefix}{id}", none)
  @stored.retain(waiting => waiting.id != id)
  @unstored.retain(waiting => waiting.id != id)
}

pub fn read_again() { @stored = read_all(@stored) }

// Reading a link plays its letters, so one that's `known` isn't read twice.
fn read_all(known: [WaitingLink]) -> List<WaitingLink> {
  Storage.keys(:local).filter_map(key => {
    id = try key.strip_prefix(prefix)
    known.first_where(waiting => waiting.id == id) else read(id)
  })
}

fn read(id: Str) -> WaitingLink? {
  village = link.read(try Storage.get(:local, "{prefix}{id}")) catch _ { return none }
  WaitingLink(id, village)
}
