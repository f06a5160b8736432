// Learns a scanner's mistakes from a few corrected lines, and then repairs an invoice.

import scanfix { Corrector, Limits, Sample }

const words = "and cast dated due east for gate invoice is lamp modern of one payment thank the you"

const samples: List<Sample> = [
  Sample { scanned: "Rernit to the c1erk by 1O May", corrected: "Remit to the clerk by 10 May" },
  Sample { scanned: "Or der no. 2O-l7 ofthe rnill", corrected: "Order no. 20-17 of the mill" },
  Sample { scanned: "Send ooal for the stoam boi1er", corrected: "Send coal for the steam boiler" },
]

const scan = """
  Invoice INV-2O4l7, dated l2/O3/2O24
  For one rnodern 1arnp forthe oast ga te
  Pay rnent of $l5O.OO is due. Thank you, Zaphod
  """

fn main() {
  corrector = Corrector.new(
    words.words().list(),
    [:date("DD/MM/YYYY"), :code("INV-#####"), :code("$#+.##")],
    scanfix.learn(samples),
    Limits { max_cost: 30, margin: 3 },
  )

  correction = corrector.correct(scan)
  Console.print("{correction.text}\n")
  for change in correction.changes {
    Console.print("{change.seen} -> {change.reading} (cost {change.cost})")
  }

  for call in correction.close_calls {
    readings = call.readings.map(reading => "{reading.text} (cost {reading.cost})").join(" or ")
    Console.print("{call.outcome}: {call.seen} could be {readings}")
  }
}
