// All that ops read and write. It's one block, so that the inner loop needs only one pointer to it.
import ./gauge { Gauge }
import ./isa { Memory, Row, lane_count, memory_words, register_count }
import ./storage { Registers }

// Scratch space for sweeps. r0's row stays zero.
pub type Rows = [Row; register_count]

pub data State { rows: Rows, registers: Registers, gauge: Gauge, memory: Memory }

pub fn blank(gauge_seed: u64) -> Box<State> {
  Box.of(State {
    rows: [[0; lane_count]; register_count],
    registers: [0; register_count],
    gauge: Gauge(gauge_seed),
    memory: [0; memory_words],
  })
}
