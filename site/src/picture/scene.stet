import vectors { Vec3 }
import ../rules/performance { Performance }

// All that a picture shows of one moment.
pub data Scene {
  performance: read Performance,

  // Where the watch is drawn, which is where it really is unless the hypnotist has hold of it.
  watch: Vec3<F64>,
}
