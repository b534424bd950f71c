// Checks that no write in a finished program can overwrite a word that was read since the last
// checkpoint. It shares only the checked address bounds with the search that placed the
// checkpoints.
//
// It follows reads forward through the code, for a page of 64 words at a time, with a bit for each.
import ./accesses { Access, cover, foresee }
import ./interval { Interval }
import ./isa { Instruction, memory_words }
import ./plain { after, boot, fetch, leads_to, loads, stores }

// Whether a run has loaded the word since its last checkpoint. A poll may be skipped, so it doesn't
// count as one.
pub spec fn was_read(code: [Instruction], seed: u64, steps: Int, address: Int) -> Bool {
  if steps <= 0 { return false }
  last = after(code, seed, boot(), steps - 1)
  fetch(code, last.at) is not :checkpoint(_)
    and (loads(code, last, address) or was_read(code, seed, steps - 1, address))
}

// Whether no run stores to the word after reading it, with no checkpoint between.
pub spec fn is_safe(code: [Instruction], address: Int) -> Bool {
  every seed: u64 {
    every steps: Size {
      not (was_read(code, seed, steps, address)
        and stores(code, after(code, seed, boot(), steps), address))
    }
  }
}

pub spec fn has_no_hazards(code: [Instruction]) -> Bool {
  every address in 0..memory_words { is_safe(code, address) }
}

const page_words = 64
const page_count = memory_words / page_words

type Page = Int where 0 <= it < page_count

// The words that may have been read on the way to an instruction. A mark that's left from another
// page counts as empty, which saves clearing them all.
data Mark { page: Int = -1, words: u64 = 0 }

inline fn Mark.on(self, page: Page) -> u64 {
  if @page == page { @words } else { 0 }
}

data Read { at: u32, addresses: Interval }

pub fn passes(code: [Instruction], access: [Access]) -> Bool {
  proved require cover(access, code)
  claim if result { has_no_hazards(code) }

  // The earliest read is followed first, and picks up most of the others on its way.
  var reads = List<Read>()
  for at in reverse 0..code.size {
    if access[at] is :reads(addresses) { reads.push(Read { at: u32(at), addresses }) }
  }

  var marks = List.filled(code.size, Mark {})
  for page in 0..page_count {
    // Words don't affect each other, so a page that has passed stays safe.
    invariant every address in 0..page * page_words { is_safe(code, address) }

    if not follow_reads(code, access, page, reads_of(page, reads, access), edit marks) {
      return false
    }

    prove every address in page * page_words..(page + 1) * page_words {
      is_safe(code, address)
    } by {
      settled_page_is_safe(code, access, page, marks, address - page * page_words)
    }
  }

  true
}

spec fn lists_reads(reads: [Read], access: [Access], from: Int) -> Bool {
  every at in max(from, 0)..access.size {
    if access[at] is :reads(addresses) {
      any read in reads { read.at == at and read.addresses == addresses }
    }
  }
}

fn reads_of(page: Page, reads: [Read], _access: [Access]) -> List<u32> {
  proved require lists_reads(reads, _access, 0)
  claim every at in 0.._access.size {
    if _access[at] is :reads(addresses) and touches(addresses, page) {
      any each in result { each == at }
    }
  }

  var found = List<u32>()
  for read in reads {
    if touches(read.addresses, page) { found.push(read.at) }
  }

  found
}

inline fn touches(addresses: Interval, page: Page) -> Bool {
  addresses.low < (page + 1) * page_words and addresses.high >= page * page_words
}

// Returns false if a write may hit a word of this page that has been read.
fn follow_reads(
  code: [Instruction],
  access: [Access],
  page: Page,
  take due: List<u32>,
  edit marks: [Mark],
) -> Bool {
  proved require access.size == code.size and marks.size == code.size
  proved require every mark in marks { mark.page < page }
  proved require every at in 0..access.size {
    if access[at] is :reads(addresses) and touches(addresses, page) {
      any each in due { each == at }
    }
  }

  claim every mark in marks { mark.page <= page }
  claim if result {
    every at in 0..code.size { is_settled(code, access, page, marks, at) }
  }

  while due.pop() is some(at) {
    invariant every mark in marks { mark.page <= page }
    invariant every other in 0..code.size {
      is_settled(code, access, page, marks, other) or any waiting in due { waiting == other }
    }

    var words = marks[at].on(page)
    match access[at] {
      :reads(addresses) => words |= words_in(addresses, page)
      :writes(addresses) => if words & words_in(addresses, page) != 0 { return false }
      :nothing => {}
    }

    if code[at] is :checkpoint(_) { continue }
    if code[at].target() is some(target) { pass_on(words, target, page, edit marks, edit due) }
    if code[at].falls_through() { pass_on(words, at + 1, page, edit marks, edit due) }
  }

  true
}

inline fn pass_on(words: u64, to: u32, page: Page, edit marks: [Mark], edit due: List<u32>) {
  claim includes(marks[to].on(page), words)
    and includes(marks[to].on(page), (old marks)[to].on(page))
  claim marks == (old marks).with_item_at(to, marks[to])
  claim (due == old due + [to] and marks[to].page == page)
    or (due == old due and marks == old marks)

  known = marks[to].on(page)
  if words & ~known == 0 { return }
  marks[to] = Mark { page, words: known | words }
  due.push(to)
}

fn words_in(addresses: Interval, page: Page) -> u64 {
  claim every k in 0..page_words { has_bit(result, k) == addresses.has(page * page_words + k) }

  if not touches(addresses, page) { return 0 }
  first = page * page_words
  bits_between(max(addresses.low - first, 0), min(addresses.high - first, page_words - 1))
}

inline fn bits_between(low: Int, high: Int) -> u64 {
  require 0 <= low <= high < 64
  claim every k in 0..64 { has_bit(result, k) == (low <= k <= high) } by bits

  (u64.max_value() <<% low) & (u64.max_value() >> (63 - high))
}

spec fn includes(words: u64, part: u64) -> Bool {
  every k in 0..page_words {
    if has_bit(part, k) { has_bit(words, k) }
  }
}

// Whether the instruction overwrites no marked word, and the next ones have all that it passes on.
spec fn is_settled(
  code: [Instruction],
  access: [Access],
  page: Page,
  marks: [Mark],
  at: Int,
) -> Bool {
  0 <= at < code.size
    and access.size == code.size
    and marks.size == code.size
    and every k in 0..page_words {
      (is_marked, address) = (has_bit(marks[at].on(page), k), page * page_words + k)
      is_read = is_marked or (access[at] is :reads(addresses) and addresses.has(address))
      not (is_marked and access[at] is :writes(written) and written.has(address))
        and every next in 0..code.size {
          if is_read and code[at] is not :checkpoint(_) and leads_to(code[at], at, next) {
            has_bit(marks[next].on(page), k)
          }
        }
    }
}

proof fn settled_page_is_safe(
  code: [Instruction],
  access: [Access],
  page: Page,
  marks: [Mark],
  k: Int,
) {
  spec address = page * page_words + k

  require cover(access, code), marks.size == code.size, 0 <= k < page_words
  require every at in 0..code.size { is_settled(code, access, page, marks, at) }

  claim is_safe(code, address)

  prove every seed: u64 {
    every steps: Size {
      not (was_read(code, seed, steps, address)
        and stores(code, after(code, seed, boot(), steps), address))
    }
  } by {
    reads_are_marked(code, access, page, marks, k, seed, steps)
  }
}

proof fn reads_are_marked(
  code: [Instruction],
  access: [Access],
  page: Page,
  marks: [Mark],
  k: Int,
  seed: u64,
  steps: Size,
) {
  spec at = after(code, seed, boot(), steps).at

  require cover(access, code), marks.size == code.size, 0 <= k < page_words
  require every each in 0..code.size { is_settled(code, access, page, marks, each) }

  claim if 0 <= at < code.size and was_read(code, seed, steps, page * page_words + k) {
    has_bit(marks[at].on(page), k)
  }

  if steps > 0 {
    reads_are_marked(code, access, page, marks, k, seed, steps - 1)
  }
}
