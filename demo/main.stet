// Imports a column whose layout nobody wrote down.

import stamps { Inference, Layout }

const century_window = 1970

fn main() {
  cells: List<Str> = [
    "03/04/99 09:15 +0100",
    "11/12/05 23:30 -0500",
    "25/12/21 00:05 +0530",
    "31/06/22 12:00 +0000",
    "29/02/24 18:45 -0800",
  ]

  Console.print("From two samples:")
  report(stamps.infer(cells[..2], century_window))

  Console.print("\nFrom three:")
  inference = stamps.infer(cells[..3], century_window)
  report(inference)

  layout = inference.only()  // This fails unless exactly one layout fits.
  seconds = layout.read(cells)
  universal = layout.convert(cells, Layout("YYYY-MM-DDThh:mm:ssZ"))
  Console.print("\nAs {layout.pattern}:")
  for row, cell in cells {
    outcome = "{universal.get(row)}  {seconds.get(row)}" catch refusal { "{refusal}" }
    Console.print("  {cell}  {outcome}")
  }
}

fn report(inference: Inference) {
  for layout in inference.fits { Console.print("  {layout.pattern}  fits") }
  for each in inference.ruled_out { Console.print("  {each.pattern}  {each.refusal}") }
}
