// A round's three rows, mirrored into a rug. The rows are the top right quarter, read from the
// middle.
import ../../share/knots { Dye, stretches }
import ../../share/rug_sizes { RugSize }

const band_height = 2
const border = 2

// Which row each band shows, from the top.
const band_rows = [0, 1, 2, 1, 0]

pub view RugPicture(rows: List<List<Dye>>, width: Size) {
  live half = width + border + 1
  live height = band_rows.size * band_height + 2 * border

  <svg class="rug" viewBox="{-@half - 1} 0 {2 * @half + 2} {@height}" aria-hidden="true">
    <g class="right"><Half rows={rows} width={@half} height={@height}/></g>
    <g transform="scale(-1 1)"><Half rows={rows} width={@half} height={@height}/></g>
  </svg>
}

// For a workshop that has no rug to show yet.
pub view BareRug() {
  <RugPicture rows={[[], [], []]} width={RugSize.doormat.width}/>
}

view Half(rows: List<List<Dye>>, width: Int, height: Int) {
  // Each half reaches a little past the middle, so that no seam shows.
  <line class="fringe" x1="{width}" x2="{width}" y1="0.1" y2="{height}"/>
  <rect class="border" x="-0.1" width="{width}.1" height="{height}"/>
  <path class="beads" d="M0 1H{width - 1}V{height - 1}H-1"/>
  <rect
    class="field"
    x="-0.1"
    y="{border}"
    width="{width - border}.1"
    height="{height - 2 * border}"
  />
  <path
    class="warp-threads"
    d="M0 {height / 2}H{width - border}"
    stroke-width="{height - 2 * border}"
  />
  for band, row in band_rows key band {
    <g class="band" transform="translate(0 {border + band * band_height})">
      <Band knots={rows[row]}/>
    </g>
  }
}

// Each stretch is an arrow that points away from the middle, with a small diamond for each knot.
view Band(knots: List<Dye>) {
  live lines = stretches(knots)

  for i, line in @lines key i {
    start = @lines[..i].sum(earlier => earlier.count)
    notch = if i == 0 { 0 } else { 1 }
    <g data-dye={line.dye.name}>
      <path class="wool" d="M{start} 0h{line.count}l1 1l-1 1h-{line.count}l{notch} -1z"/>
      for knot in start..start + line.count {
        <path class="motif" d="M{knot + 1}.08 1l.25 -.3l.25 .3l-.25 .3z"/>
      }
    </g>
  }
}
