// Runs a program on steady power and lists its steps, for tests that look at more than its results.
import ./gauge
import ./isa { Instruction }

pub data Step {
  at: Int,
  address: Int? = none,  // Set for a load or a store.
  saved: u16? = none,    // Set if the step took a checkpoint.
}

pub data Trace { steps: List<Step>, memory: Map<Int, i32> }

pub fn steps(code: [Instruction]) -> List<Step> { run(code, 1).steps }

pub fn run(code: [Instruction], gauge_seed: u64) -> Trace {
  var taken = List<Step>(), memory = Map<Int, i32>(), registers = [i32(0); 16], at = 0, timer = 2
  loop {
    var step = Step { at }
    at += 1
    match code[step.at] {
      :halt => return Trace { steps: taken + [step], memory }
      :compute(operation, to, x, y) =>
        registers[to] = operation.apply(registers[x], registers[y.register] +% y.constant)
      :load(to, y) => {
        address = (Int(registers[y.register]) + y.constant).floor_mod(65_536)
        registers[to] = memory.get(address) else 0
        step.address = address
      }
      :store(x, y) => {
        address = (Int(registers[y.register]) + y.constant).floor_mod(65_536)
        memory[address] = registers[x]
        step.address = address
      }
      :sense(to, y) =>
        registers[to] = gauge.reading(gauge_seed, u32.wrap(registers[y.register] +% y.constant))
      :jump(target) => at = target
      :branch(condition, x, y, target) => if condition.holds(
        registers[x],
        registers[y.register] +% y.constant,
      ) {
        at = target
      }
      :checkpoint(saved) => step.saved = saved
      :poll(saved, limit) => if timer > limit { step.saved = saved }
    }

    timer = if step.saved is some(saved) { saved.count_ones() + 2 } else { timer + 1 }
    taken.push(step)
  }
}
