// The sources that a merged scan has to hear from before it can move.

part of keyset

// This is a doubly linked list of source numbers. So any source can be found and removed in
// constant time, and listing the due ones doesn't pass over the rest.
//
// The list is in the order that its sources were added, which is also lowest first. A walk only
// moves while none is due, so they all fall due at one key, and `pop_copies` comes to that key's
// copies lowest source first.
internal type DueSources {
  // These have an entry for each source. One list of records would be slower to walk.
  standings: List<Standing>,
  earlier: List<Link>,
  later: List<Link>,

  first: Link,
  last: Link,

  // The budget may only allow requests to the first few.
  asked_count: Size,

  // The sources in the list, from first to last.
  internal readonly items: ProofOnly<List<Size>>,
} where earlier.size == standings.size and later.size == standings.size
  claim @asked_count <= @items.size
  claim every source in @items { source < @standings.size }
  claim @items.all_distinct(source => source)
  claim @first == @link_to(0) and @last == @link_to(@items.size - 1)
  claim every at, source in @items {
    @earlier[source] == @link_to(at - 1) and @later[source] == @link_to(at + 1)
  }

  claim every at, source in @items {
    @standings[source] == if at < @asked_count { :asked } else { :unasked }
  }

  claim every source, standing in @standings { standing is :not_due or @items.has(source) }

type Standing = not_due | asked | unasked

// A source's number, or `nowhere` beyond either end of the list.
type Link = Int where nowhere <= it <= Size.largest()

const nowhere = -1

fn link_within(source: Size, count: Size) -> Link {
  if source < count { source } else { nowhere }
}

// Starts with every source due and asked, lowest first.
fn DueSources.all(count: Size) -> DueSources {
  claim result.items.size == count
    and result.asked_count == count
    and result.source_count() == count
  claim every source in 0..count { result.items[source] == source }

  spec sources = List<Size>.filled_by(count, source => source)
  DueSources {
    standings: List<Standing>.filled(count, :asked),
    earlier: List<Link>.filled_by(count, source => source - 1),
    later: List<Link>.filled_by(count, source => link_within(source + 1, count)),
    first: link_within(0, count),
    last: count - 1,
    asked_count: count,
    items: proof_only(sources),
  }
}

inline fn DueSources.is_empty(self) -> Bool {
  claim result == (@items.size == 0)

  @first == nowhere
}

// Returns the lowest source that's due, or none if none is.
fn DueSources.lowest(self) -> Size? {
  claim result == @items.first()

  Size.of(@first)
}

// It's inline so that `remove` needs no guard.
inline fn DueSources.is_asked(self, source: Size) -> Bool {
  claim result == any at in 0..@asked_count { @items[at] == source }

  @asked_count > 0 and source < @standings.size and @standings[source] is :asked
}

// Returns a request for each source that's asked, lowest first.
fn DueSources.requests<K: SortKey>(self, request: Request<K>) -> List<SourceRequest<K>> {
  claim result.size == @asked_count
  claim every at, each in result {
    each.source == @items[at] and identical(each.request, request)
  }

  var requests = List<SourceRequest<K>>(), source: Link = @first
  requests.reserve(@asked_count)
  while requests.size < @asked_count and @later.get(source) is some(next) {
    invariant requests.size <= @asked_count and source == @link_to(requests.size)
    invariant every at, each in requests {
      each.source == @items[at] and identical(each.request, request)
    }

    requests.push(SourceRequest { source, request })

    // Due sources are often neighbors, and this way the processor needn't wait to read the link.
    if next == source + 1 { source += 1 } else { source = next }
  }

  requests
}

// Puts a source last, unless it's due already. It isn't asked until `ask_within` is called.
fn DueSources.add(edit self, source: Size) {
  proved require source < @source_count()
  claim @source_count() == (old self).source_count() and @asked_count == old @asked_count
  claim @items == if (old @items).has(source) { old @items } else { old @items + [source] }

  if @standings.get(source) is not some(:not_due) { return }
  @standings[source] = :unasked
  @earlier[source] = @last
  @later[source] = nowhere
  if edit @later.get(@last) is some(link) { link = source } else { @first = source }
  @last = source
  @items = proof_only(@items + [source])
}

// Asks the sources that have just fallen due, or as many of the lowest as the budget has left.
fn DueSources.ask_within(edit self, fetches_left: Size?) {
  proved require @asked_count == 0
  claim @keeps_to(fetches_left)
  claim @source_count() == (old self).source_count() and @items == old @items

  proof pigeonhole_in_range(@items, each => each, 0, @standings.size)
  most = fetches_left else @standings.size
  var source: Link = @first
  while @asked_count < most and @later.get(source) is some(next) {
    invariant source == @link_to(@asked_count) and @asked_count <= min(most, @items.size)
    decreases most - @asked_count

    @standings[source] = :asked
    @asked_count += 1
    source = next
  }
}

// Removes a source that has answered. The others keep their order.
fn DueSources.remove(edit self, source: Size) {
  require @is_asked(source)
  claim @source_count() == (old self).source_count()
  claim @items.size == old @items.size - 1 and @asked_count == old @asked_count - 1
  claim every each in old @items { each == source or @items.has(each) }
  claim every each in @items { each != source and (old @items).has(each) }

  spec place = @items.find(source) else 0
  earlier = @earlier[source]
  later = @later[source]
  if edit @later.get(earlier) is some(link) { link = later } else { @first = later }
  if edit @earlier.get(later) is some(link) { link = earlier } else { @last = earlier }
  @standings[source] = :not_due
  @asked_count -= 1
  @items = proof_only(@items.without(place))
}

// How many sources there are, due or not.
spec fn DueSources.source_count(self) -> Int { @standings.size }

spec fn DueSources.link_to(self, at: Int) -> Int {
  if 0 <= at < @items.size { @items[at] } else { nowhere }
}

// Whether as many sources are asked as the budget allows.
spec fn DueSources.keeps_to(self, fetches_left: Size?) -> Bool {
  @asked_count == if fetches_left is some(left) { min(left, @items.size) } else { @items.size }
}
