// Draws the finished lace.
import gpu
import graphics { RenderPass }
import ../lace { Lace, Panel }
import ./lens { Lens, margin }
import ./ribbon { Ribbon, Strip }

data Upload { turn_count: Size, ribbons: gpu.Buffer<Ribbon> }

// The ribbons of the panels that are in view, by the panels' numbers.
pub type Threads { uploads: Map<Int, Upload> = Map() }

pub fn Threads.new() -> Threads { Threads {} }

pub fn Threads.update(edit self, lace: Lace, lens: Lens) {
  in_view =
    lace.panels.filter_map(panel => if is_in_view(panel, lens) { panel.number } else { none })
  @uploads.retain((number, _) => in_view.any(seen => seen == number))
  for panel in lace.panels {
    if is_in_view(panel, lens) and @uploads.get(panel.number)?.turn_count != panel.turns.size {
      @uploads[panel.number] = upload(panel)
    }
  }
}

fn is_in_view(panel: Panel, lens: Lens) -> Bool {
  top = lens.view.top_left.y
  panel.overlaps(top - margin, top + lens.view.size.y + margin)
}

fn upload(panel: Panel) -> Upload {
  var ribbons = List<Ribbon>()
  for turn in panel.turns {
    for laid in turn.strands {
      if laid is some(strand) { ribbons.push(Ribbon.of(turn, strand)) }
    }
  }

  Upload { turn_count: panel.turns.size, ribbons: gpu.Buffer.of(ribbons) }
}

// Depth decides which thread is on top, but it can't blend. So the solid middles of the threads are
// drawn first, and then their soft edges. From afar, a thread is all edge.
pub fn Threads.draw(self, edit pass: RenderPass, lens: Lens, is_for_print: Bool = false) {
  strip = if is_for_print { Strip.for_print() } else { Strip.for_lens(lens) }
  if lens.pixel < 0.12 { @draw_part(edit pass, strip, lens, is_middle: true) }
  @draw_part(edit pass, strip, lens)
}

fn Threads.draw_part(
  self,
  edit pass: RenderPass,
  strip: Strip,
  lens: Lens,
  is_middle: Bool = false,
) {
  for _, uploaded in @uploads {
    ribbons = uploaded.ribbons
    pass.draw(
      :triangle_strip,
      ribbons.size * strip.vertices_each(),
      1,
      :alpha,
      (vertex, _) => strip.vertex(ribbons.items(), vertex, lens),
      (_, fiber, _) => {
        color = fiber.shade(lens)
        if is_middle and color.a < 0.99 { none } else { color }
      },
      depth: if is_middle { :test_and_write } else { :test_only },
    )
  }
}
