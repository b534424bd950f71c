// Which of a stretch's instructions have to stay ahead of which.
import graph { Graph }
import ./accesses { Access }
import ./interval { Interval }
import ./isa { Instruction, RegisterSet, address_of, has_register, register_count }
import ./stretches { Value, maker_of }
import ./words { Words }

pub data Step {
  instruction: Instruction,
  access: Access,
  inputs: [Value; 2],
  is_final: Bool = false,  // Its result is needed after the stretch, so it keeps its register.
}

// A step is known by its offset in the stretch as it was written.
pub data Dependences {
  steps: List<Step>,

  // The steps that read each value. The stretch's size stands for the code that follows it.
  readers: Graph,

  // The steps that each one needs first, to make its inputs or to finish with its register.
  needs: Graph,

  // All that has to wait for each step, because of registers or memory. The steps are followed by
  // as many joins, each of which waits for one step and all those before it.
  unlocks: Graph,
}

pub fn Dependences.join_after(self, offset: Int) -> Int { @steps.size + offset }

// Whether the value is still needed after the stretch.
pub fn Dependences.outlasts(self, value: Value) -> Bool {
  @readers.successors(value).last() is some(reader) and reader == @steps.size
}

// Takes a stretch, what its instructions access, and the registers that are needed after it.
pub fn Dependences.new(code: [Instruction], access: [Access], needed: RegisterSet) -> Dependences {
  values = stretches.values(code)
  var steps = List<Step>(), needs = List<List<Int>>()
  var readers = List.filled(register_count + code.size, List<Int>())
  for offset, instruction in code {
    (x, y) = instruction.inputs()
    inputs = [values[offset][x], values[offset][y.register]]
    steps.push(Step { instruction, access: access[offset], inputs })
    needs.push(inputs.filter_map(value => maker_of(value)))
    for value in inputs {
      if readers[value].last() != offset { readers[value].push(offset) }
    }
  }

  for r, value in values[code.size] {
    if r != 0 and not has_register(needed, u8(r)) { continue }
    readers[value].push(code.size)
    maker = maker_of(value) else continue
    steps[maker].is_final = true
    needs[maker].append(readers[r].filter(reader => reader != maker))
  }

  Dependences {
    readers: Graph.of_lists(readers),
    needs: Graph.of_lists(needs),
    unlocks: all_waits(steps, needs).reversed(),
    steps,
  }
}

// Has an edge from each step and join to those that it waits for.
fn all_waits(steps: [Step], take waits: List<List<Int>>) -> Graph {
  var stores = Uses {}, loads_and_stores = Uses {}
  for offset, step in steps {
    (:reads(words) | :writes(words)) = step.access else continue
    use = Use { offset, address: Address(step, words), is_store: step.access is :writes(_) }
    earlier = if use.is_store { loads_and_stores } else { stores }
    waits[offset].append(conflicts(use.address, earlier, first_join: steps.size))
    loads_and_stores.add(use)
    if use.is_store { stores.add(use) }
  }

  for offset in 0..steps.size {
    waits.push(if offset == 0 { [offset] } else { [offset, steps.size + offset - 1] })
  }

  Graph.of_lists(waits)
}

data Use { offset: Int, address: Address, is_store: Bool }

data Uses { all: List<Use> = [], words: Words = Words() }

fn Uses.add(edit self, use: Use) {
  @all.push(use)
  @words.add(use.address.words)
}

data Address { words: Interval, base: Value, field: u16 }

// A word that's known exactly has the same Address however it's reached.
fn Address.new(step: Step, words: Interval) -> Address {
  if words.low == words.high {
    return Address { words, base: 0, field: address_of(words.low) }
  }

  Address { words, base: step.inputs[1], field: address_of(step.instruction.inputs().1.constant) }
}

fn Address.may_be(self, other: Address) -> Bool {
  @words.overlaps(other.words) and (@base != other.base or @field == other.field)
}

// Thousands of uncertain addresses would have millions of conflicts. So past this many, a step just
// waits for everything further back.
const max_conflicts = 64

fn conflicts(address: Address, earlier: Uses, first_join: Int) -> List<Int> {
  if not earlier.words.overlap(address.words) { return [] }

  var found = List<Int>()
  for use in reverse earlier.all {
    if not use.address.may_be(address) { continue }
    if found.size == max_conflicts { return found + [first_join + use.offset] }
    found.push(use.offset)

    // That store already waits for the rest.
    if use.is_store and use.address == address { break }
  }

  found
}
