// All that ops read and write. It's one block, so that the inner loop needs only one pointer to it.
import ./charge { Point }
import ./gauge { Gauge }
import ./isa { Memory, Row, lane_count, memory_words, register_count }
import ./plain { Core }
import ./storage { Registers }

// Scratch space for sweeps. r0's row stays zero.
pub type Rows = [Row; register_count]

pub data State { rows: Rows, registers: Registers, gauge: Gauge, memory: Memory }

pub spec fn State.is_clean(self) -> Bool {
  @registers[0] == 0 and every k in 0..lane_count { @rows[0][k] == 0 }
}

pub spec fn State.core(self, at: Int) -> Core {
  Core { at, registers: @registers, memory: @memory }
}

pub spec fn State.is_at(self, point: Point) -> Bool {
  point.core == @core(point.core.at) and point.seed == @gauge.seed
}

pub fn blank(gauge_seed: u64) -> Box<State> {
  claim result.is_clean() and result.core(0) == plain.boot() and result.gauge.seed == gauge_seed

  Box.of(State {
    rows: [[0; lane_count]; register_count],
    registers: [0; register_count],
    gauge: Gauge(gauge_seed),
    memory: [0; memory_words],
  })
}
