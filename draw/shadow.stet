// A shadow, which falls around its card or inside it. kind.stet says how those two differ, and
// caster.stet draws either.

part shadow_plain

import ../blur/boxes
import ../blur/sites { Site }
import ./card { Card, Offset, Shape }
import ./kind { Kind }
import ./masks { Edge }
import ./paint { Color, mixed }
import ./strength { strength_at, strength_ends }

pub type Spread = Int where -(1 << 15) <= it < 1 << 15

// Positive offsets move the shadow right and down. An *outer* shadow falls around its card, and an
// inset one inside it. Either way, a positive spread makes the shadow wider.
pub data Shadow {
  softness: u8,
  color: Color,
  offset_x: Offset = 0,
  offset_y: Offset = 0,
  spread: Spread = 0,
  inset: Bool = false,
}

internal fn Shadow.kind(self) -> Kind {
  if @inset { :inset } else { :outer }
}

// Returns what the shadow blurs, before the offsets move it.
internal fn Shadow.shape(self, card: Card) -> Shape { card.grown(@kind().margin(@spread)) }

// Returns what the shadow blurs, where the offsets put it in the image. The code that draws only
// uses this, so all of its columns and rows are the image's.
internal fn Shadow.moved_shape(self, card: Card) -> Shape {
  shape = @shape(card)
  Shape { ..shape, x: shape.x + @offset_x, y: shape.y + @offset_y }
}

// Returns the greatest strength at which a pixel's weight still rounds to 0.
internal fn Shadow.faint(self) -> u8 {
  require @color.alpha > 0

  127 / @color.alpha
}
