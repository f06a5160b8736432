// A correction with its doubts, for a proofreader to settle.

import ./corrections { Correction }
import ./doubts { Doubt }

// The doubts are in the order of the scan, and don't overlap.
pub data Review { correction: Correction, doubts: List<Doubt> }
