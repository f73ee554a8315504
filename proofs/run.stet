// Why a new row has all the items of the one before it.
part of run

proof fn a_change_keeps_every_item<Item: Exact>(before: [Item], change: Change, after: [Item]) {
  require before.size == after.size == change.sources.size
  require every position, source in change.sources { after[position] == before[source] }
  claim every item in before { after.has(item) }

  // A change undoes itself, so an item goes to the position that its own is filled from.
  prove every position, item in before { after[change.sources[position]] == item }
}
