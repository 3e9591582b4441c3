// The terms that the private steps' claims use, and the lemmas that join those steps.
part of clients

// All that has changed is that some watches have gone, and `affected` has their clients.
spec fn Clients.has_marked(self, before: Clients, affected: Set<Text>) -> Bool {
  @has_same_connections(before)
    and identical(@subscriptions, before.subscriptions)
    and (every id: SubscriptionId {
      @watches.intervals_of(id) is none
        or @watches.intervals_of(id) == before.watches.intervals_of(id)
    })
    and every client: Text {
      affected.has(client) == any id, subscription in @subscriptions {
        subscription.client == client
          and @watches.intervals_of(id) != before.watches.intervals_of(id)
      }
    }
}

proof fn marking_one_more(
  first: Clients,
  before: Clients,
  after: Clients,
  was_affected: Set<Text>,
  affected: Set<Text>,
  id: SubscriptionId,
) {
  require before.has_marked(first, was_affected),
    after.has_same_connections(before),
    identical(after.subscriptions, before.subscriptions)
  require first.watches.intervals_of(id) is not none
  require every other: SubscriptionId {
    after.watches.intervals_of(other)
      == if other == id { none } else { before.watches.intervals_of(other) }
  }

  require every client: Text {
    affected.has(client)
      == (was_affected.has(client) or after.subscriptions.get(id)?.client == client)
  }

  claim after.has_marked(first, affected)
}

spec fn Clients.id_of(self, client: Text, name: Text) -> SubscriptionId? {
  (try @by_name.get(client)).subscriptions.get(name)
}

proof fn live_has_id(all: Clients, client: Text, name: Text) {
  claim if all.id_of(client, name) is some(id) {
    all.subscriptions.get(id) is some(found) and found.client == client and found.name == name
  } else {
    all.live(client, name) is none
  }
}

proof fn marking_all(before: Clients, after: Clients, affected: Set<Text>, touched: [IndexKey]) {
  require after.has_marked(before, affected)
  require every id: SubscriptionId {
    (after.watches.intervals_of(id) is not none)
      == (before.watches.intervals_of(id) is some(intervals)
        and not touched.any(key => keys.any_spans(intervals, key)))
  }

  claim every client: Text {
    every name: Text {
      after.live(client, name) == before.live(client, name).map(was => was.after_writes_to(touched))
    }
  }

  claim every client: Text {
    affected.has(client) == any name: Text { after.live(client, name) != before.live(client, name) }
  }

  prove every id, found in after.subscriptions {
    after.live(found.client, found.name)
        == before.live(found.client, found.name).map(was => was.after_writes_to(touched))
      and (after.live(found.client, found.name) != before.live(found.client, found.name))
        == (after.watches.intervals_of(id) != before.watches.intervals_of(id))
  }

  prove every client: Text {
    every name: Text {
      (after.live(client, name) is none and before.live(client, name) is none)
        or any _, found in after.subscriptions { found.client == client and found.name == name }
    }
  } by {
    live_has_id(before, client, name)
  }
}
