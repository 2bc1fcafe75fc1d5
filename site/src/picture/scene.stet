import vectors { Vec3 }
import ../rules/performance { Mark, Performance }

// All that a picture shows of one moment.
pub data Scene {
  performance: read Performance,

  // The start of the trail that would follow if the watch were let go now.
  sketch: [Mark],

  // Where the watch is drawn, which is where it really is unless the hypnotist has hold of it.
  watch: Vec3<F64>,

  // How heavy each volunteer's eyelids are, from 0 to 1. It trails their drowsiness by a moment.
  droops: [F64],

  // In seconds. It runs on after the verdict, so that the sleepers keep breathing.
  clock: F64,
}
