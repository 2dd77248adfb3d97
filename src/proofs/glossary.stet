// What it is for a story's uses to be gathered into a glossary's entries and sections.
part of glossary

spec fn are_alike(a: Use, b: Use) -> Bool { a.key == b.key and a.cue == b.cue }

spec fn count_alike(found: [Use], end: Int, use: Use) -> Int {
  require end <= found.size

  if end <= 0 {
    0
  } else {
    count_alike(found, end - 1, use) + Int(are_alike(found[end - 1], use))
  }
}

// Says whether the entries are of different words or cues, in the order of first use.
spec fn are_apart(entries: [Entry], found: [Use]) -> Bool {
  (every entry in entries { entry.first < found.size }) and every later in 0..entries.size {
    every earlier in 0..later {
      entries[earlier].first < entries[later].first
        and not are_alike(found[entries[earlier].first], found[entries[later].first])
    }
  }
}

// Says whether each use before `end` has an entry, which spans and counts all those like it.
spec fn are_entries(entries: [Entry], found: [Use], end: Int) -> Bool {
  0 <= end <= found.size
    and are_apart(entries, found)
    and (every entry in entries {
      entry.first <= entry.last < end
        and are_alike(found[entry.last], found[entry.first])
        and entry.count == count_alike(found, end, found[entry.first])
        and every at in 0..end {
          if are_alike(found[at], found[entry.first]) { entry.first <= at <= entry.last }
        }
    })
    and every at in 0..end {
      any entry in entries { are_alike(found[at], found[entry.first]) }
    }
}

// Says whether each use before `end` leads to the next one like it, if there is one.
spec fn are_linked(links: [Link], found: [Use], end: Int) -> Bool {
  end <= found.size <= links.size and every later in 0..end {
    every at in 0..later {
      if are_alike(found[at], found[later]) {
        at < links[at].next <= later and are_alike(found[links[at].next], found[at])
      }
    }
  }
}

// Says whether each standing's section has just the entries with that standing, in order.
spec fn are_sections(sections: [[u32]], entries: [Entry], found: [Use]) -> Bool {
  (every index, entry in entries {
    entry.first < found.size
      and sections.get(Int(found[entry.first].standing)) is some(section)
      and any each in section { each == index }
  })
    and every standing, section in sections {
      (every index in section {
        index < entries.size and Int(found[entries[index].first].standing) == standing
      })
        and every later in 0..section.size {
          every earlier in 0..later { section[earlier] < section[later] }
        }
    }
}

// Says whether the table has the first `count` entries, each where a search will get to it.
spec fn is_index(slots: [u32], entries: [Entry], count: Int, found: [Use]) -> Bool {
  0 < slots.size <= 1 << 48
    and count <= entries.size
    and (every entry in entries { entry.first < found.size })
    and (every at, slot in slots {
      slot == 0
        or (slot <= count
          and is_full_between(slots, home(hash_of(found[entries[slot - 1].first]), slots.size), at))
    })
    and every index in 0..count {
      any slot in slots { slot == index + 1 }
    }
}

proof fn adds_to_entry(
  before: [Entry],
  now: [Entry],
  links: [Link],
  now_links: [Link],
  found: [Use],
  at: Int,
  index: Int,
) {
  require at < found.size, are_entries(before, found, at), are_linked(links, found, at)
  require 0 <= index < before.size, are_alike(found[before[index].first], found[at])
  require now.size == before.size,
    every other in 0..now.size { other == index or now[other] == before[other] }
  require now[index].first == before[index].first,
    now[index].last == at,
    now[index].count == before[index].count + 1
  require now_links.size == links.size, now_links[before[index].last].next == at
  require every other in 0..links.size {
    other == before[index].last or now_links[other].next == links[other].next
  }

  claim are_entries(now, found, at + 1) and are_linked(now_links, found, at + 1)
}

proof fn starts_entry(
  before: [Entry],
  now: [Entry],
  links: [Link],
  now_links: [Link],
  found: [Use],
  at: Int,
) {
  require at < found.size, are_entries(before, found, at), are_linked(links, found, at)
  require every entry in before { not are_alike(found[entry.first], found[at]) }
  require now.size == before.size + 1, every other in 0..before.size { now[other] == before[other] }
  require now[before.size].first == at, now[before.size].last == at, now[before.size].count == 1
  require now_links.size == links.size,
    every other in 0..links.size { now_links[other].next == links[other].next }
  claim are_entries(now, found, at + 1) and are_linked(now_links, found, at + 1)

  prove every end in 0..=at { count_alike(found, end, found[at]) == 0 }
}
