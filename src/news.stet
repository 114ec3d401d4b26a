// How the two holders of an insured block keep track of each other. A node sends news whenever it
// supposes that another has a copy, and when its own copy goes, and repeats it until there's a
// reply.
part of node

// What a node knows about another that it has shared blocks with.
type Partner {
  untold: Map<BlockId, Tick> = Map(),  // the blocks to send it news of, each from that tick on
  silent_since: Tick? = none,          // when a reply was first wanted after it was last heard
  latest_news: Tick = 0,               // when it sent that, so that older news can be ignored
}

fn Node.owe_news(edit self, host: NodeId, id: BlockId, due: Tick) {
  @copies.partners.get_or_insert(host, Partner {}).untold[id] = due
}

fn Node.is_silent(self, host: NodeId) -> Bool {
  @copies.partners.get(host)?.silent_since is some(since) and @now - since > @settings.round_trip
}

// Call this when the node lets go of a block that isn't settled, before it forgets the twin.
fn Node.tell_twin(edit self, id: BlockId) {
  if @copies.twins.host_of(id) is some(host) { @owe_news(host, id, @now) }
}

// A copy that's giving way counts as gone, so that nobody comes to rely on it.
fn Node.own_copy(self, id: BlockId) -> Location {
  Location {
    id,
    host: if @copies.twins.has(id) and not @copies.yielding.has(id) {
      @settings.id
    } else {
      @copies.moved_to.get(id)
    },
  }
}

fn Node.take_news(edit self, from: NodeId, news: News) {
  edit partner = @copies.partners.get_or_insert(from, Partner {})
  if news.sent_at < partner.latest_news { return }
  partner.latest_news = news.sent_at
  if news.replies_to is some(told_at) {
    for location in news.copies {
      if partner.untold.get(location.id) is some(due) and due <= told_at {
        _ = partner.untold.swap_remove(location.id)
      }
    }
  }

  for location in news.copies { @learn(from, location) }
}

// Takes in where the other node's copy is. If a block has three copies, it keeps the twin that it
// had.
fn Node.learn(edit self, from: NodeId, location: Location) {
  Location { id, host } = location
  twin = @copies.twins.get(id)
  if host == from {
    if @copies.twins.lone.has(id) or twin?.host == from {
      @copies.twins.put(id, @memory.priority_of(id), Twin { host: from, is_confirmed: true })
    }
  } else if twin is some(known) and known.host == from {
    // Until its own check is answered, this news may be older than a copy that's on its way there.
    if not known.is_confirmed and @copies.partners[from].untold.has(id) { return }
    if known.is_confirmed { @copies.stirred_at = @now }
    if @copies.yielding.has(id) { @end_handoff(id) }
    @expect_twin(id, host)
  }
}

// Replies come at the end of a tick, so that they allow for all that the node has done in it.
fn Node.reply_to_news(edit self, mail: [Envelope]) {
  claim drops_nothing(old self, self)
  claim promises_nothing(old self, self)

  for envelope in mail {
    if envelope.message is :news(news)
        and news.replies_to is none
        and news.sent_at == @copies.partners[envelope.from].latest_news {
      copies = news.copies.map(location => @own_copy(location.id))
      @send(envelope.from, :news(News { sent_at: @now, copies, replies_to: news.sent_at }))
    }
  }
}

// A silent partner gets only an empty message, until it's heard from again.
fn Node.send_news(edit self) {
  claim drops_nothing(old self, self)
  claim promises_nothing(old self, self)

  for host in @copies.partners.keys() {
    is_silent = @is_silent(host)
    var copies = List<Location>()
    if not is_silent {
      for id, due in @copies.partners[host].untold {
        if due <= @now { copies.push(@own_copy(id)) }
      }
    }

    if copies.is_empty() and not is_silent { continue }
    @await_reply(host)
    @send(host, :news(News { sent_at: @now, copies }))
  }
}

fn Node.await_reply(edit self, host: NodeId) {
  edit partner = @copies.partners.get_or_insert(host, Partner {})
  partner.silent_since = partner.silent_since else @now
}

// A copy that was sent to a silent node may never have arrived, so the block needs another.
fn Node.doubt_silent_partners(edit self) {
  for host in @copies.partners.keys() {
    if @is_silent(host) and @copies.twins.by_twin.get(Twin { host }) is some(unconfirmed) {
      for id in unconfirmed.values().flat_map(ids => ids.keys()) { @expect_twin(id, none) }
    }
  }
}

// A node repeats its asks and its news in every tick while there's something going on, and then
// less and less often, since an owner or a partner may be gone for good.
fn Node.next_review(self) -> Tick { next_try(@copies.reviewed_at, @copies.stirred_at) }

// Whether to wake for a review. A node with no partners waits for mail, even if it's crowded.
fn Node.needs_review(self) -> Bool {
  if @copies.partners.is_empty() { return false }
  @lone_count() > 0
    or @excess() > 0
    or not @handoffs.is_empty()
    or @copies.partners.any(
      (_, partner) => not partner.untold.is_empty() or partner.silent_since is not none
    )
}

fn Node.review(edit self) {
  claim drops_nothing(old self, self)
  claim promises_nothing(old self, self)

  @copies.reviewed_at = @now
  @doubt_silent_partners()
  @ask_for_room()
  @send_news()
}
