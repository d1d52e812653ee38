// Which item goes first, when several want a meeting's time.
part of plan

// Orders the items by deadline, and then as they stood on the agendas. Those that have never been
// on one come next, as they were added. Each one's prerequisites are brought forward to just before
// it, so they share its urgency, and keep this order among themselves.
fn Plan.by_urgency(self) -> List<ItemId> {
  claim every id: ItemId { result.has(id) == @items.has(id) }
  claim rules.new_business_comes_last(self, result)

  ranked = @items.keys().sorted_by(id => {
    item = @items[id]
    (
      item.needs.deadline is none,
      item.needs.deadline else @now,
      item.last_start is none,
      item.last_start else @now,
      item.last_position else 0,
      Int(id),
    )
  })

  var order = List<ItemId>(), seen = Set<ItemId>()
  prove every j in 0..ranked.size {
    every i in j..ranked.size { not rules.gives_way(self, ranked[j], ranked[i]) }
  }

  for at, id in ranked {
    invariant every other: ItemId {
      if seen.has(other) { order.has(other) }
    }

    invariant every other: ItemId {
      if order.has(other) { @items.has(other) }
    }

    invariant every other in ranked[..at] { order.has(other) }

    @add_after_prerequisites(id, ranked, edit order, edit seen)
  }

  order
}

// allow(may-not-terminate): Each level adds one of the plan's items to `seen`.
fn Plan.add_after_prerequisites(
  self,
  id: ItemId,
  ranked: [ItemId],
  edit order: List<ItemId>,
  edit seen: Set<ItemId>,
) {
  proved require rules.new_business_comes_last(self, order)
  proved require every other: ItemId {
    if rules.gives_way(self, id, other) { order.has(other) }
  }

  claim every other: ItemId {
    if (old order).has(other) { order.has(other) }
  }

  claim every other: ItemId {
    if order.has(other) { (old order).has(other) or @items.has(other) }
  }

  claim every other: ItemId {
    if seen.has(other) { (old seen).has(other) or order.has(other) }
  }

  claim if @items.has(id) { (old seen).has(id) or order.has(id) }
  claim rules.new_business_comes_last(self, order)

  if not @items.has(id) or seen.has(id) { return }
  seen.add(id)
  needed = @needed_by([id], except: seen)
  for first in ranked.filter(other => needed.has(other)) {
    @add_after_prerequisites(first, ranked, edit order, edit seen)
  }

  order.push(id)
}
