// Counts what's in ranges of keys and of addresses.
part of extents

proof fn counts_one_key(shifts: SortedMap<Int, Shift>, from: Int, key: Int) {
  require shifts.is_valid(), from <= key, -(1 << 63) <= key < 1 << 63
  claim count_outside(shifts, from, key)
    == count_outside(shifts, from, key + 1) + Int(shifts.has(key))
}

proof fn counts_below(entries: [Entry<Int, Shift>], key: Int) {
  require sorted.is_ascending(entries), -(1 << 63) <= key < 1 << 63
  claim sorted.count_below(entries, key) == entries.count(entry => entry.key < key)
  claim sorted.count_up_to(entries, key) == entries.count(entry => entry.key <= key)
  decreases entries.size

  if entries.size > 0 {
    counts_below(entries[1..], key)
    prove every entry in entries[1..] { entries[0].key < entry.key }
  }
}

proof fn stays_ascending(entries: [Entry<Int, Shift>], from: Int) {
  require sorted.is_ascending(entries), 0 <= from <= entries.size
  claim sorted.is_ascending(entries[from..])
}

proof fn counts_range(entries: [Entry<Int, Shift>], from: Int, last: Int) {
  require sorted.is_ascending(entries), -(1 << 63) <= from <= last < 1 << 63
  claim sorted.entries_up_to(sorted.entries_from(entries, from), last).size
      + entries.count(entry => entry.key < from or entry.key >= last + 1)
    == entries.size

  below = sorted.count_below(entries, from)
  counts_below(entries, from)
  stays_ascending(entries, below)
  counts_below(entries[below..], last)
  prove every i in 0..below { entries[i].key < from }
  prove entries[..below].count(entry => entry.key <= last) == below
  prove entries[below..].count(entry => entry.key <= last) + below
    == entries.count(entry => entry.key <= last)
}

proof fn counts_rest(entries: [Entry<Int, Shift>], size: Int) {
  require sorted.is_ascending(entries), 0 <= size < 1 << 63
  require any entry in entries { entry.key == 0 }
  require every entry in entries { 0 <= entry.key < size }
  claim sorted.entries_below(sorted.entries_above(entries, 0), size).size + 1 == entries.size

  counts_below(entries[1..], size)
}

pub proof fn counts_in_range(from: Int, to: Int, address: Int) {
  claim range_list(from, to).count_of(address) == Int(from <= address < to)
  decreases max(to - from, 0)

  if from < to { counts_in_range(from, to - 1, address) }
}
